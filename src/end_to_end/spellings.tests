// Respelling a name with the same plain form changes no figure.
import csv
import random
import unicode
import server/scenarios { CommandResult, read_file, run_command, write_file }
import ../helpers { week }
import ../main { with_tool }
import ./scenes { busy_market, kind_option, sales_for, sales_option, write_listings, write_sales }

// An earlier build saved this with 노트북 and 그램 14 decomposed, and a no-break space in 그램 16.
const with_odd_spellings: Str = embed "../fixtures/series-spellings.json"

test "names that look the same link, and what's published keeps its spelling" with scenarios {
  with_tool(() => {
    write_file("index.json", with_odd_spellings)
    write_listings("next.csv", [
      "2026-01-19,노트북,그램 14,s,900000,0,yes",
      "2026-01-19,노트북,그램  16,s,1900000,0,yes",
      "2026-01-19,{unicode.nfd("모니터")},울트라\u{3000}27,s,240000,0,yes",
      "2026-01-19,모니터\u{a0},{unicode.nfd("울트라")} 32,s,500000,0,yes",
    ])
    run = run_command("publish index.json next.csv --through 2026-01-25 --csv")
    expect csv.rows(run.stdout, ',')[1..].map(cells => cells.join(",")) == [
      unicode.nfd("노트북")
        + ",2026-01-19,92.47,2.50,2026-01-12,-7.53,2.50,2,2,그램 14 (-5.067); 그램 16 (-2.467),",
      "모니터,2026-01-19,89.44,9.98,2026-01-12,-10.56,9.98,2,2,울트라 27 (-10.557),",
    ]
    expect (run.exit_code, run.stderr) == (0, "")
  })
}

// A tab, and every character in Unicode's category Zs.
const spaces = "\t \u{a0}\u{1680}\u{2000}\u{2001}\u{2002}\u{2003}\u{2004}\u{2005}\u{2006}\u{2007}"
  + "\u{2008}\u{2009}\u{200a}\u{202f}\u{205f}\u{3000}"

fn random_spaces(edit rng: random.Rng, fewest: Size) -> Text {
  choices = spaces.char_list()
  var gap = ""
  for _ in 0..fewest + rng.below(2) { gap.push_char(choices[rng.below(choices.size)]) }
  gap
}

fn random_spelling(edit rng: random.Rng, name: Str) -> Text {
  var spelling = random_spaces(edit rng, 0)
  for letter in name.chars {
    if letter == ' ' {
      spelling.add(random_spaces(edit rng, 1))
    } else {
      spelling.add(if rng.chance(0.5) { unicode.nfd("{letter}") } else { "{letter}" })
    }
  }

  spelling + random_spaces(edit rng, 0)
}

// Draws a spelling for each place where the text has one of the names.
fn respelled(edit rng: random.Rng, take text: Text, names: [Text]) -> Text {
  for name in names {
    var changed = ""
    for at, rest in text.split_text(name).list() {
      if at > 0 { changed.add(random_spelling(edit rng, name)) }
      changed.add(rest)
    }

    text = changed
  }

  text
}

test "respelling names, in the listings or in a saved series, changes no figure" (seed: Int)
    with scenarios {
  var rng = random.new(seed)
  plain = (busy_market(edit rng) + busy_market(edit rng))
    .map(line => {
      cells = line.split(',').list()
      "{cells[0]},새 노트북,그램 {cells[2]},Café {cells[3]},{cells[4..].join(",")}"
    })
    .join("\n")
  products = List.filled_by(5, at => "그램 p{at + 1}")
  odd = respelled(edit rng, plain, products + ["새 노트북", "Café a", "Café b", "Café c"])
  first_weeks = rng.between(1, 5)
  weighted = each(false, true)
  sales = sales_for(plain.lines().map(line => Text(line))).join("\n")
  odd_sales = respelled(edit rng, sales, products + ["새 노트북"])
  with_tool(() => {
    var outputs = List<List<CommandResult>>()
    for (name, rows, sold) in [("plain", plain, sales), ("odd", odd, odd_sales)] {
      write_listings("all.csv", [rows])
      write_sales("sales.csv", [sold])
      expect run_command(
        "init {name}.json --window 4 --min-links 2 {kind_option(weighted)}"
      ).exit_code == 0
      command = "publish {name}.json all.csv --csv --allow-empty {sales_option(weighted)} --through"
      first = run_command("{command} {week(first_weeks)}")
      if name == "odd" {
        saved = read_file("odd.json") else panic("the series was saved")
        write_file("odd.json", respelled(edit rng, saved, products).replace("\t", `\t`))
      }

      outputs.push([first, run_command("{command} {week(6)}"), run_command("prices all.csv")])
    }

    expect outputs[0].all(run => run.exit_code == 0)
    expect outputs[1] == outputs[0]
  })
}
