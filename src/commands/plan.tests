// What `flock plan` prints.
import server/scenarios { CommandResult, run_command }
import ../main { mate_warning, with_book }

// ## The best plan

test "plan moves a ewe from her best ram, so that another can be placed" with scenarios {
  text = """
    tag,sex,sire,dam,mate
    1,ram,50,,yes
    2,ram,51,,yes
    10,ewe,51,,yes
    11,ewe,2,,yes

    """
  with_book(text, () => {
    stdout = """
      2 ewes and 2 rams, with a limit of 1/8 over six generations
      Placed 2 of 2 ewes: average score 1/16 (6.25%), highest 1/8 (12.50%)

      Parents with no row (check these tags):
        sire 50
        sire 51

      Ram 1: 1 ewe, capacity 1  [missing: dam of 1 in generation 1, and 2 more]
        Ewe 11: 0, no shared ancestor found  [missing: dam of 11 in generation 1, and 3 more]

      Ram 2: 1 ewe, capacity 1  [missing: dam of 2 in generation 1, and 2 more]
        Ewe 10: 1/8 (12.50%), through 51 (1/8)  [missing: dam of 10 in generation 1, and 2 more]

      """
    expect run_command("plan in --limit 1/8 --capacity 1") == CommandResult { stdout }
  })
}

test "plan finds the lowest total, within each ram's own capacity" with scenarios {
  text = """
    tag,sex,sire,dam,mate,capacity
    1,ram,50,,yes,1
    2,ram,,,yes,
    60,ram,2,,no,
    61,ewe,60,,no,
    62,ewe,50,,no,
    10,ewe,,61,yes,
    11,ewe,60,,yes,
    12,ewe,,62,yes,

    """
  with_book(text, () => {
    stdout = """
      3 ewes and 2 rams, with a limit of 1/8 over six generations
      Placed 3 of 3 ewes: average score 1/48 (~2.08%), highest 1/16 (6.25%)

      Parents with no row (check these tags):
        sire 50

      Ram 1: 1 ewe, capacity 1  [missing: dam of 1 in generation 1, and 2 more]
        Ewe 11: 0, no shared ancestor found  [missing: dam of 11 in generation 1, and 3 more]

      Ram 2: 2 ewes, capacity 2  [missing: sire of 2 in generation 1, and 1 more]
        Ewe 10: 1/16 (6.25%), through 2 (1/16)  [missing: sire of 10 in generation 1, and 4 more]
        Ewe 12: 0, no shared ancestor found  [missing: sire of 12 in generation 1, and 3 more]

      """
    expect run_command("plan in --limit 1/8 --capacity 2") == CommandResult { stdout }
  })
}

test "plan makes the mobs as even as the scores allow" with scenarios {
  text = """
    tag,sex,sire,dam
    1,ram,,
    2,ram,50,
    10,ewe,2,
    11,ewe,50,
    12,ewe,50,
    13,ewe,,
    W1,wether,1,13

    """
  with_book(text, () => {
    stdout = """
      4 ewes and 2 rams, with a limit of 1/4 over six generations
      Placed 4 of 4 ewes: average score 0, highest 0

      Parents with no row (check these tags):
        sire 50

      Ram 1: 3 ewes, capacity 1,000  [missing: sire of 1 in generation 1, and 1 more]
        Ewe 10: 0, no shared ancestor found  [missing: dam of 10 in generation 1, and 3 more]
        Ewe 11: 0, no shared ancestor found  [missing: dam of 11 in generation 1, and 2 more]
        Ewe 12: 0, no shared ancestor found  [missing: dam of 12 in generation 1, and 2 more]

      Ram 2: 1 ewe, capacity 1,000  [missing: dam of 2 in generation 1, and 2 more]
        Ewe 13: 0, no shared ancestor found  [missing: sire of 13 in generation 1, and 1 more]

      """
    expect run_command("plan in --limit 1/4 --capacity 1000")
      == CommandResult { stdout, stderr: mate_warning }
  })
}

// ## Unplaced ewes

test "plan shows an empty mob, and why each ewe is unplaced" with scenarios {
  text = """
    tag,sex,sire,dam,mate,capacity
    1,ram,50,,yes,
    2,ram,50,,yes,0
    3,ram,,,no,sold
    9,ewe,50,,yes,
    10,ewe,1,,yes,
    11,ewe,3,,yes,n/a
    12,ewe,,9,yes,

    """
  with_book(text, () => {
    stdout = """
      4 ewes and 2 rams, with a limit of 1/16 over six generations
      Placed 1 of 4 ewes: average score 0, highest 0

      Parents with no row (check these tags):
        sire 50

      Ram 1: 1 ewe, capacity 1  [missing: dam of 1 in generation 1, and 2 more]
        Ewe 11: 0, no shared ancestor found  [missing: dam of 11 in generation 1, and 2 more]

      Ram 2: 0 ewes, capacity 0  [missing: dam of 2 in generation 1, and 2 more]

      Not placed:
        Ewe 9: no suitable ram  [missing: dam of 9 in generation 1, and 2 more]
        Ewe 10: every suitable ram is full  [missing: dam of 10 in generation 1, and 3 more]
        Ewe 12: every suitable ram is full  [missing: sire of 12 in generation 1, and 3 more]

      """
    expect run_command("plan in --limit 1/16 --capacity 1") == CommandResult { stdout }
  })
}

test "a plan that places no ewe has no average" with scenarios {
  text = """
    tag,sex,sire,dam,mate
    2,ewe,,,yes

    """
  with_book(text, () => {
    stdout = """
      1 ewe and 0 rams, with a limit of 0 over six generations
      Placed 0 of 1 ewe

      Not placed:
        Ewe 2: no suitable ram  [missing: sire of 2 in generation 1, and 1 more]

      """
    expect run_command("plan in --limit 0 --capacity 1") == CommandResult { stdout }
  })
}

// ## CSV

test "plan --csv has a row for each ewe, and its summary goes to standard error" with scenarios {
  text = """
    tag,sex,sire,dam,mate,capacity
    1,ram,50,51,yes,
    9,ewe,50,,no,
    "A,7",ewe,,9,yes,
    10,ewe,1,9,yes,
    11,ewe,60,61,yes,

    """
  with_book(text, () => {
    stdout = """
      ewe,ram,score,ewe_missing,ram_missing
      10,,,2,
      11,1,0,2,2
      "A,7",1,0.0625,1,2

      """
    stderr = """
      3 ewes and 1 ram, with a limit of 6.25% over six generations
      Placed 2 of 3 ewes: average score 1/32 (~3.13%), highest 1/16 (6.25%)

      Parents with no row (check these tags):
        sire 50
        dam 51
        sire 60
        dam 61

      """
    expect run_command("plan in --limit 6.25% --capacity 5 --csv")
      == CommandResult { stdout, stderr }
  })
}

test "plan --csv quotes a tag only if it has a comma or a quote, and warns first" with scenarios {
  tags: List<Text> = ["#1", "=1", "1 2", "1;2", "7/20", `"1""2"`, "TĀNE"]
  rows = tags.map(tag => "{tag},ewe,,\n")
  with_book("tag,sex,sire,dam\n\"R,1\",ram,,\n{rows.join("")}", () => {
    lines = [0, 1, 2, 5, 3, 4, 6].map(at => "{tags[at]},\"R,1\",0,1,1\n")
    top = "7 ewes and 1 ram, with a limit of 0 over six generations\n"
    expect run_command("plan in --csv --limit 0 --capacity 7") == CommandResult {
      stdout: "ewe,ram,score,ewe_missing,ram_missing\n{lines.join("")}",
      stderr: "{mate_warning}{top}Placed 7 of 7 ewes: average score 0, highest 0\n",
    }
  })
}

// ## The breeder's choices

test "a chosen ewe is marked, and stays with her ram though another would score lower"
    with scenarios {
  text = """
    tag,sex,sire,dam,mate,chosen_ram
    1,ram,50,,yes,
    2,ram,,,yes,
    8,ewe,50,,no,
    10,ewe,,8,yes,1
    11,ewe,,,yes,

    """
  with_book(text, () => {
    stdout = """
      2 ewes and 2 rams, with a limit of 1/8 over six generations
      Placed 2 of 2 ewes: average score 1/32 (~3.13%), highest 1/16 (6.25%)

      Parents with no row (check these tags):
        sire 50

      Ram 1: 1 ewe, capacity 2  [missing: dam of 1 in generation 1, and 2 more]
        Ewe 10 (chosen): 1/16 (6.25%), through 50 (1/16)  [missing: sire of 10 in generation 1, and 3 more]

      Ram 2: 1 ewe, capacity 2  [missing: sire of 2 in generation 1, and 1 more]
        Ewe 11: 0, no shared ancestor found  [missing: sire of 11 in generation 1, and 1 more]

      """
    expect run_command("plan in --limit 1/8 --capacity 2") == CommandResult { stdout }
  })
}

test "a choice stands though another ewe then goes unplaced" with scenarios {
  text = """
    tag,sex,sire,dam,mate,capacity,chosen_ram
    1,ram,,,yes,1,
    2,ram,,,yes,,
    10,ewe,2,,yes,,
    11,ewe,,,yes,,1

    """
  with_book(text, () => {
    stdout = """
      2 ewes and 2 rams, with a limit of 1/16 over six generations
      Placed 1 of 2 ewes: average score 0, highest 0

      Ram 1: 1 ewe, capacity 1  [missing: sire of 1 in generation 1, and 1 more]
        Ewe 11 (chosen): 0, no shared ancestor found  [missing: sire of 11 in generation 1, and 1 more]

      Ram 2: 0 ewes, capacity 5  [missing: sire of 2 in generation 1, and 1 more]

      Not placed:
        Ewe 10: every suitable ram is full  [missing: dam of 10 in generation 1, and 2 more]

      """
    expect run_command("plan in --limit 1/16 --capacity 5") == CommandResult { stdout }
  })
}

test "chosen ewes count in their mob's size, and keep their places in tag order" with scenarios {
  text = """
    tag,sex,sire,dam,mate,chosen_ram
    13,ewe,,,yes,1
    12,ewe,,,yes,
    11,ewe,,,yes,1
    10,ewe,2,,yes,
    9,ewe,,,yes,1
    14,ewe,,,yes,
    2,ram,,,yes,
    1,ram,,,yes,

    """
  with_book(text, () => {
    stdout = """
      6 ewes and 2 rams, with a limit of 1/4 over six generations
      Placed 6 of 6 ewes: average score 0, highest 0

      Ram 1: 4 ewes, capacity 10  [missing: sire of 1 in generation 1, and 1 more]
        Ewe 9 (chosen): 0, no shared ancestor found  [missing: sire of 9 in generation 1, and 1 more]
        Ewe 10: 0, no shared ancestor found  [missing: dam of 10 in generation 1, and 2 more]
        Ewe 11 (chosen): 0, no shared ancestor found  [missing: sire of 11 in generation 1, and 1 more]
        Ewe 13 (chosen): 0, no shared ancestor found  [missing: sire of 13 in generation 1, and 1 more]

      Ram 2: 2 ewes, capacity 10  [missing: sire of 2 in generation 1, and 1 more]
        Ewe 12: 0, no shared ancestor found  [missing: sire of 12 in generation 1, and 1 more]
        Ewe 14: 0, no shared ancestor found  [missing: sire of 14 in generation 1, and 1 more]

      """
    expect run_command("plan in --limit 1/4 --capacity 10") == CommandResult { stdout }
  })
}

test "plan --csv keeps a choice, in the same columns" with scenarios {
  text = """
    tag,sex,sire,dam,mate,Chosen_Ram
    A1,ram,50,,yes,sold
    B2,ram,,,yes,
    8,ewe,50,,no,99
    10,ewe,,8,yes, a1 
    11,ewe,50,,yes,#N/A
    12,ewe,,8,yes,0

    """
  with_book(text, () => {
    stdout = """
      ewe,ram,score,ewe_missing,ram_missing
      10,A1,0.0625,1,1
      11,B2,0,1,1
      12,B2,0,1,1

      """
    stderr = """
      3 ewes and 2 rams, with a limit of 12.5% over six generations
      Placed 3 of 3 ewes: average score 1/48 (~2.08%), highest 1/16 (6.25%)

      Parents with no row (check these tags):
        sire 50

      """
    expect run_command("plan in --limit 12.5% --capacity 3 --csv")
      == CommandResult { stdout, stderr }
  })
}

// ## Choices that clash with the limit or a capacity

test "a choice above the limit or over a capacity gives no plan, in either form" with scenarios {
  (own, options, message) = each(
    (
      "",
      "--limit 24.99% --capacity 2",
      "line 5: ewe 10 and her chosen ram 1 score 1/4 (25.00%), which is above the limit of 24.99%",
    ),
    ("", "--limit 1/4 --capacity 1", "line 4: ram 1 is chosen for 2 ewes, but his capacity is 1"),
    ("0", "--limit 1/4 --capacity 2", "line 4: ram 1 is chosen for 2 ewes, but his capacity is 0"),
  )

  rows = "1,ram,,,yes,{own},\n2,ram,,,yes,9,\n9,ewe,,,yes,,1\n10,ewe,1,,yes,,1\n"
  with_book("tag,sex,sire,dam,mate,capacity,chosen_ram\n{rows}", () => {
    expect run_command("plan in {options}{each("", " --csv")}")
      == CommandResult { exit_code: 1, stderr: "flock: {message}\n" }
  })
}

test "of several choices that clash, the first ewe's in tag order is named" with scenarios {
  (rows, option, message) = each(
    (
      "1,ram,,,yes,,\n10,ewe,1,,yes,,1\n9,ewe,1,,yes,,1\n",
      "",
      "line 4: ewe 9 and her chosen ram 1 score 1/4 (25.00%), which is above the limit of 1/16",
    ),
    (
      "1,ram,,,yes,1,\n10,ewe,1,,yes,,1\n9,ewe,,,yes,,1\n",
      " --csv",
      "line 4: ram 1 is chosen for 2 ewes, but his capacity is 1",
    ),
  )

  with_book("tag,sex,sire,dam,mate,capacity,chosen_ram\n{rows}", () => {
    expect run_command("plan in --limit 1/16 --capacity 5{option}")
      == CommandResult { exit_code: 1, stderr: "flock: {message}\n" }
  })
}

test "choices stand if they're just at the limit and the ram's own capacity" with scenarios {
  rows = "1,ram,,,2,\n2,ram,,,9,\n9,ewe,,,,1\n10,ewe,1,,,1\n11,wether,,,,sold\n"
  with_book("tag,sex,sire,dam,capacity,chosen_ram\n{rows}", () => {
    expect run_command("plan in --limit 1/4 --capacity 1 --csv").stdout
      == "ewe,ram,score,ewe_missing,ram_missing\n9,1,0,1,1\n10,1,0.25,1,1\n"
  })
}
