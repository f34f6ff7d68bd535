fn names_in(line: Str, known: Roster, least: Trust) -> List<Str> {
  leading(line, known, least).map(name => name.text)
}

test "a name is only as sure as its weakest link" {
  (name, trust) = each(
    ("MRS. LINDE", Trust.sure),
    ("ROSS, ANGUS and LENNOX", :sure),
    ("JUROR NO. 8", :evident),
    ("P.C. JONES", :evident),
    ("LIEUT. KAFFEE", :doubtful),
    ("LIEUT. P.C. JONES", :doubtful),
  )
  longest = leading("{name}: Go.", Roster {}, :doubtful).last() else panic("it has a name")
  expect (longest.text, longest.trust) == (name, trust)
}

test "a name that isn't trusted far enough, or doesn't look like one, has to be known" {
  name = each("LIEUT. KAFFEE", "Police officer", "AUTHOR")
  expect not names_in("{name}: Go.", Roster {}, :evident).has(name)
  expect names_in("{name}: Go.", Roster.of([name.lower_ascii()]), :sure).has(name)
}
