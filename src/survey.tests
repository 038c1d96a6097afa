fn key_list(keys: [Str]) -> KeyList {
  var list = KeyList()
  for key in keys { list.push(key) }
  list
}

fn picked(keys: [Str], min_lone_gain: Int = max_prefix_size) -> List<Text> {
  var prefixes = List<Text>()
  Survey(key_list(keys))
    .each_prefix(min_lone_gain, (number, size) => { prefixes.push(keys[number][..size]) })

  prefixes
}

const files = ["/d/music/2", "/d/zz", "/d/a", "/d/music/1", "/d/photographs/summer/1", "/d/zy"]

test "neighbors' prefixes are picked if they skip a few more bytes" {
  expect picked(files) == ["/d/", "/d/music/"]
}

test "a lone key's prefix leaves a word for the rest of it" {
  expect picked(files, 12) == ["/d/", "/d/music/", "/d/photographs/"]
  expect picked(files, 13) == picked(files)
}

test "only clusters of two count toward the lone share, and not if a word covers them" {
  keys = ["a-long-one/1", "a-long-one/2", "b-long-one/1", "b-long-one/2", "b-long-one/3"]
  expect Survey(key_list(keys[..] + ["c-short", "c-short", "d"])).lone_share() == 0.25
}

test "one prefix is enough if a large sample has hardly any ties past it" {
  keys = List.filled_by(1000, n => "id:{n}-and-a-long-tail")
  survey = Survey(key_list(keys.map(key => key[..])))
  expect survey.sufficient_prefix(20_000) == 3
  expect survey.sufficient_prefix(20_001) is none

  tied = Survey(key_list(keys.map(key => key[..]) + ["id:7-and-a-twin"]))
  expect tied.sufficient_prefix(20_000) is none
}
