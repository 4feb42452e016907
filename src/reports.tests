fn shown(report: Report) -> Text { report.line().trim_suffix("\n") }

test shown {
  :queued("a\n")                                    => `{"id":"a\n","status":"queued"}`
  :too_late("a", none)                              => `{"id":"a","status":"finished"}`
  :duplicate("a")                                   => `{"id":"a","status":"duplicate"}`
  :repeated("a", :replaced("b"))                    => `{"id":"a","status":"duplicate","outcome":{"status":"replaced","by":"b"}}`
  :rejected(3, Invalid { id: none, problem: "no" }) => `{"status":"rejected","line":3,"problem":"no"}`
  :finished("a", :done(none))                       => `{"id":"a","status":"done"}`
  :finished("a", :done(-7))                         => `{"id":"a","status":"done","result":-7}`
  :finished("a", :refused(Refusal { error: 2 }))    => `{"id":"a","status":"refused","error":2,"may_have_run":false}`
  :finished("a", :replaced("b"))                    => `{"id":"a","status":"replaced","by":"b"}`
  :finished("a", :not_run(:battery))                => `{"id":"a","status":"not_run","reason":"battery"}`
  :finished("a", :unknown(:no_reply))               => `{"id":"a","status":"unknown","reason":"no_reply"}`
}
