// How the scripts check that an answer is right, as well as cheap.

import whynot { Answer, Report }

pub data WrongAnswer { what: Text }

pub fn check_answer(what: Str, is_right: Bool) {
  if not is_right { fail WrongAnswer { what } }
}

pub fn report_of(take answer: Answer) -> Report {
  :lost(report) = answer else panic("the row should be lost")
  report
}
