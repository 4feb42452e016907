fn shown(report: Report) -> Text { report.line().trim_suffix("\n") }

test shown {
  :queued("a\n")                                    => `{"id":"a\n","status":"queued"}`
  :already_finished("a", none)                      => `{"id":"a","status":"finished"}`
  :duplicate("a")                                   => `{"id":"a","status":"duplicate"}`
  :repeated("a", :replaced("b"))                    => `{"id":"a","status":"duplicate","outcome":{"status":"replaced","by":"b"}}`
  :rejected(3, Invalid { id: none, problem: "no" }) => `{"status":"rejected","line":3,"problem":"no"}`
  :outcome("a", :done(none))                        => `{"id":"a","status":"done"}`
  :outcome("a", :done(-7))                          => `{"id":"a","status":"done","result":-7}`
  :outcome("a", :refused(Refusal { error: 2 }))     => `{"id":"a","status":"refused","error":2,"may_have_run":false}`
  :outcome("a", :replaced("b"))                     => `{"id":"a","status":"replaced","by":"b"}`
  :outcome("a", :not_run(:battery))                 => `{"id":"a","status":"not_run","reason":"battery"}`
  :outcome("a", :unknown(:no_reply))                => `{"id":"a","status":"unknown","reason":"no_reply"}`
}
