import ./parser

const declarations = `
  lasting n = 7 may differ
  lasting log: i16 high first = [10, 20, 30]
  lasting vast[1000000000000]
  lasting one[1]
  working w
  working buffer[2]
  `

fn with_settings(source: Str, texts: List<Text>) -> Script {
  var script = parser.parse(source)
  apply_all(edit script, texts)
  script
}

// Returns why the last of these settings is refused.
fn refusal(source: Str, texts: List<Text>) -> Text {
  _ = with_settings(source, texts) catch BadSetting { text, reason } {
    expect text == texts[texts.size - 1]
    return reason
  }

  "none"
}

test "a setting does what editing the declaration would" {
  (text, declared, edited) = each(
    ("n=-3", "= 7", "= -3"),
    ("n=0", "= 7", "= 0"),
    ("n=-0", "= 7", "= 0"),
    ("n=010", "= 7", "= 10"),
    ("n=9223372036854775807", "= 7", "= 9223372036854775807"),
    ("n=-9223372036854775808", "= 7", "= -9223372036854775808"),
    ("log[0]=5", "[10,", "[5,"),
    ("log[02]=-40", "30]", "-40]"),
    ("one[0]=4", "one[1]", "one = [4]"),
  )
  expect with_settings(declarations, [text]) == parser.parse(declarations.replace(declared, edited))
}

test "a far cell of a vast array takes no room for those before it" {
  expect with_settings(declarations, ["vast[999999999999]=2"]).variables[2].initial
    == Map.of_pairs([(999_999_999_999, 2)])
}

test "the last setting of a cell wins, but each has to be valid" {
  expect with_settings(declarations, ["log[1]=5", "n=1", "log[01]=0"])
    == with_settings(declarations, ["n=1", "log[1]=0"])
  expect with_settings(declarations, ["log[1]=32768", "log[1]=5"]) fails BadSetting {
    text: "log[1]=32768",
    ..,
  }
}

test "a setting has to name one lasting cell" {
  (text, reason) = each(
    ("m=1", "the script doesn't declare `m`"),
    ("N=1", "the script doesn't declare `N`"),
    ("w=1", "`w` isn't a lasting variable"),
    ("buffer[0]=1", "`buffer` isn't a lasting variable"),
    ("n[0]=1", "`n` isn't an array"),
    ("one=1", "`one` is an array, so it needs an index"),
    ("log[3]=1", "the index is out of range, as `log` has 3 cells"),
    ("one[1]=1", "the index is out of range, as `one` has 1 cell"),
    ("log[-1]=1", "an index can't be negative"),
    ("log[18446744073709551616]=1", "18446744073709551616 doesn't fit in 64 bits"),
  )
  expect refusal(declarations, ["n=1", text]) == reason
}

test "a value has to fit its type, or else 64 bits" {
  (declared, lowest, highest) = each(
    (": u8", i128(0), i128(255)),
    (": u16", 0, 65_535),
    (": u32", 0, 4_294_967_295),
    (": i8", -128, 127),
    (": i16", -32_768, 32_767),
    (": i32", -2_147_483_648, 2_147_483_647),
    (": i64", -9_223_372_036_854_775_808, 9_223_372_036_854_775_807),
    ("", -9_223_372_036_854_775_808, 9_223_372_036_854_775_807),
  )
  source = "lasting n{declared}"
  for value in [lowest, highest] { expect refusal(source, ["n={value}"]) == "none" }
  for value in [lowest - 1, highest + 1] {
    expect refusal(source, ["n={value}"]).starts_with("{value} doesn't fit in ")
  }
}

test "any other form is refused" {
  for text in "|n|n=|=1|n==1|n=1=1|n=-|n=--1|n=+1|n=1.0|n=0x1|n=1_0|n=true|n=١".split('|') {
    expect refusal(declarations, [text]) == wrong_form
  }

  for text in " n=1|n =1|n= 1|n=1 |n=1\n|n=- 1|n=1,n=2|log [0]=1|log[ 0]=1".split('|') {
    expect refusal(declarations, [text]) == wrong_form
  }

  for target in "[0]|log[]|log[0|log[+0]|log[n]|log[0]]|log[0][0]|log[0]x".split('|') {
    expect refusal(declarations, ["{target}=1"]) == wrong_form
  }

  expect refusal(declarations, [each("log[-0]=1", "log0]=1", "n+=1", "n\t=1")]) != "none"
}
