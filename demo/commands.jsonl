{"id":"volts","instrument":"lander","run":"voltage"}
{"id":"gain-1","instrument":"probe","set":"gain","value":1}
{"id":"gain-2","instrument":"probe","set":"gain","value":2}
{"id":"sample","instrument":"probe","run":"sample"}
{"id":"gain-3","instrument":"probe","set":"gain","value":3}
{"id":"drop","instrument":"lander","run":"drop_weight"}
