// Unwraps the answers that a test knows to be lost.

import whynot { Answer, Report, Route }

pub fn report_of(take answer: Answer) -> Report {
  :lost(report) = answer else panic("the row should be lost")
  report
}

pub fn routes_of(report: Report) -> List<Route> { report.routes else panic("it was asked in full") }
