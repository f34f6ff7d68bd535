import ./readings { summary }

fn names_in(line: Str, known: Roster, least: Trust) -> List<Str> {
  leading(line, known, least).map(name => name.text)
}

test "a name is only as sure as its weakest link" {
  (name, trust) = each(
    ("MRS. LINDE", Trust.sure),
    ("ROSS, ANGUS and LENNOX", :sure),
    ("JUROR NO. 8", :evident),
    ("P.C. JONES", :evident),
    ("LIEUT. KAFFEE", :doubtful),
    ("LIEUT. P.C. JONES", :doubtful),
  )
  longest = leading("{name}: Go.", Roster {}, :doubtful).last() else panic("it has a name")
  expect (longest.text, longest.trust) == (name, trust)
}

test "a name that isn't trusted far enough, or doesn't look like one, has to be known" {
  name = each("LIEUT. KAFFEE", "Police officer", "AUTHOR")
  expect not names_in("{name}: Go.", Roster {}, :evident).has(name)
  expect names_in("{name}: Go.", Roster.of([name.lower_ascii()]), :sure).has(name)
}

test "a name that ends in a number doesn't take the first word of its speech" {
  (written, spoken) =
    each(("Yes.", "yes"), ("Mrs. Grey is here.", "mrs grey is here"), ("NO I say.", "no i say"))
  expect summary("ANN. Who?\n\nGUARD 2. {written}") == [" ANN: who", " GUARD 2: {spoken}"]
}

test "a name may begin with numbers that have periods" {
  name = each("1. WITCH", "THE 2. WITCH", "1. and 2. WITCH", "1. WITCH, 2. WITCH & 3. WITCH")
  expect summary("ANN. Who?\n\n{name}. Yes.") == [" ANN: who", " {name}: yes"]
}

test "a name may have an initial, or a prefix that isn't in capitals" {
  name = each("M. JOURDAIN", "K. HENRY", "MacDUFF")
  expect summary("ANN.\nWho?\n\n{name}.\nIt is I.") == [" ANN: who", " {name}: it is i"]
}
