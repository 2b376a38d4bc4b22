with Http = web.FakeHttp {}

const file_address = "https://a.example/.well-known/crawler-owner.txt"

test "the file is read from the site itself" {
  Http.by_url[file_address] = web.reply(200, "abc")
  expect download("a.example") == :found("abc")
  expect download("b.example") == :unreadable
}

test "only a short 200 counts" {
  Http.by_url[file_address] = each(
    web.reply(404, "abc"),
    web.reply(302, "abc"),
    web.reply(200, "a".repeat(1_025)),
    web.SendResult.timed_out,
  )

  expect download("a.example") == :unreadable
}
