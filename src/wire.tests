test "a body is everything after the first colon" {
  expect parse_command("reply 7 : a:b  c ") == :reply(CallId(7), " a:b  c ")
  expect parse_command("reply 7") == :reply(CallId(7), "")
}

test "a line that isn't a command is rejected" {
  line = each(
    "",
    "GET / HTTP/1.1",
    "serve rates",
    "serve rates 0",
    "serve rates 257",
    "serve rates 1 :body",
    "serve ra/tes 1",
    "call t",
    "call t rates body",
    "call t rates timeout=0",
    "call t rates timeout=3600001",
    "call t rates timeout=9223372036854775807",
    "call t rates timeout=5 timeout=5",
    "call t rates :a\rjob 1 :forged",
    "call t rates for=",
    "cast t rates for=1 for=2",
    "cancel 1",
    "retire now",
    "retire :now",
    "retire :",
    "reply -1",
    "reply 9223372036854775808",
  )
  expect parse_command(line) is none
}

test "names and bodies have a largest size" {
  name = "n".repeat(64)
  body = "b".repeat(max_body_size)
  expect parse_command("call {name} {name} :{body}") is not none
  expect parse_command("call {name}n {name} :{body}") is none
  expect parse_command("call {name} {name} :{body}b") is none
}
