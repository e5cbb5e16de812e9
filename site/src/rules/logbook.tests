test "a saved lineup is refused if it breaks a rule" {
  saved = json.encode(Lineup())
  expect json.try_decode<Lineup>(saved) == Lineup()

  (fair, forged) = each(
    ("[0,1,2", "[0,0,2"),
    (",6,7]", ",6]"),
    ("[null,0,1", "[null,0,5"),
    ("[null,0,1", "[null,0,null"),
    ("[null,0", "[3,0"),
  )
  expect json.try_decode<Lineup>(saved.replace(fair, forged)) is none
}
