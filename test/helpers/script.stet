// How each script reads its argument and checks an answer.

pub data WrongAnswer { question: Text }

pub fn check(is_right: Bool, question: Str) {
  if not is_right { fail WrongAnswer { question } }
}

// How many vertices the script is to use. The gate gives no argument.
pub fn requested_count() -> Size {
  [argument] = Env.args() else return 100_000
  number = argument.to_int() else panic("not a number")
  Size.of(number) else panic("not a count")
}
