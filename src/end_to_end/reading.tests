// Comments, line breaks, encodings and control characters.
import server/scenarios { run_command, write_file }
import /src/helpers { clarinet }
import /src/main { plays, refuses, run_script, with_tool }

test "a lone carriage return ends a comment" with scenarios {
  with_tool(() => {
    expect run_script("play C4 // c\rD4") == plays(["0 1 C4 60", "1 1 D4 62"])
  })
}

test "a motif named `letters` may follow `sounds`, on lines that end in a lone CR" with scenarios {
  script = "{clarinet.trim_end()}\rletters = C4 // low\rD4\rplay on(letters, clarinet)\r"
  with_tool(() => {
    expect run_script(script, "--part clarinet") == plays(["0 1 D4 62", "1 1 E4 64"])
  })
}

test "a line separator in a comment doesn't hide the notes after it" with scenarios {
  with_tool(() => {
    expect run_script("play C4 // thème\u{2028}D4") == refuses(
      "s.motif:1:17: expected a note, a rest or a motif, but found an unusual line break (U+2028)"
    )
  })
}

test "a doubled slash in a length is a mistake, and hides no notes" with scenarios {
  with_tool(() => {
    expect run_command("", input: "range C4 to C6 play C4:1//2 B3 E4\n")
      == refuses("<stdin>:1:21: expected a length such as `:2` or `:3/2`, but found `:1//2`")
  })
}

test "a comment may touch a length, or begin with a digit" with scenarios {
  script = "play C4:2// held, not C4:1//2\nD4:1 //2nd time\nE4//3rd\nr:1/2 F4:3/2//\n"
  with_tool(() => {
    expect run_script(script) == plays(["0 2 C4 60", "2 1 D4 62", "3 1 E4 64", "9/2 3/2 F4 65"])
  })
}

const not_utf8 = "this isn't UTF-8 text; save the script as UTF-8"

test "a script in another encoding is refused at its first bad byte" with scenarios {
  with_tool(() => {
    write_file("latin1", concat(["play C4\n  D4 // th", [u8(0xe8)], "me"]))
    expect run_command("latin1") == refuses("latin1:2:11: {not_utf8}")
    write_file("binary", [0xff, 0xfe])
    expect run_command("binary") == refuses("binary:1:1: {not_utf8}")
  })
}

test "a byte that isn't UTF-8 is placed by lines and characters, whatever comes before it" (
  earlier: List<Text>,
  last: Text,
) with scenarios {
  (mark, line_end) = each(("", "\n"), ("\u{feff}", "\r\n"), ("", "\r"))
  lines = (earlier + [last]).map(text => "//" + text.replace("\r", "").replace("\n", ""))
  place = "{lines.size}:{lines[lines.size - 1].char_count() + 1}"

  // The last is a character that is cut short by the end of the file.
  endings: List<List<u8>> = [[0xff, '\n', 0xff], [0xe8, 'm', 'e'], [0xe2, 0x99]]
  with_tool(
    () => for ending in endings {
      write_file("s", concat([mark, lines.join(line_end), ending]))
      expect run_command("s") == refuses("s:{place}: {not_utf8}")
    }
  )
}

test "a script can't send escape codes to the terminal" with scenarios {
  with_tool(() => {
    expect run_script("play \u{1b}[8mx")
      == refuses("s.motif:1:6: expected a note, a rest or a motif, but found `\u{fffd}[8mx`")
  })
}

test "a file's name can't send escape codes to the terminal, in a mistake or in a trace"
    with scenarios {
  (name, shown) = each(("a\u{1b}[8m", "a\u{fffd}[8m"), ("a\nb", "a\u{fffd}b"))
  with_tool(() => {
    write_file(name, "range C5 to C6 play C4")
    expect run_command("'{name}'").stderr.contains("\n  {shown}:1:21  in play  C4  written\n")
    write_file(name, "play x")
    expect run_command("'{name}'")
      == refuses("{shown}:1:6: no motif named `x` is defined before this point")
  })
}
