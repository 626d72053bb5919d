// motif [--range LOW..HIGH] [--part NAME] [SCRIPT]
//
// Runs a script, and prints the notes that it plays. It traces those that are out of range on
// standard error.
import cli
import io
import printf
import ./evaluate
import ./instrument { Instrument, Range }
import ./limits
import ./listing { Listing, UnknownPart }
import ./motif { Note }
import ./parser
import ./place { Mistake }
import ./player
import ./range_check { Ranges }
import ./repeats
import ./syntax { Script }
import ./tokens
import ./tracing
import ./warnings

// Runs a motif script, or standard input if none is named, and prints a timed list of its notes.
data Options {
  script: cli.File?,
  // check notes on no instrument against this, such as C4..C6, in place of the script's range
  range: Range?,
  part: Text?,  // list only this instrument's notes, as its player reads them
}

Options is cli.Cli {
  script as "SCRIPT", range as "--range LOW..HIGH", part as "--part NAME"
}

const exit_unplayable = 1
const exit_bad_input = 2
const exit_lost_output = 3

// Standard output only ever gets the list, or the help for the command line.
claim never uses Stdout except [print_list, cli.read, cli.report]

fn print_list(list: Listing, script: Script) {
  claim if succeeds {
    io.printed()
      == list.header(script)
        + range_list(0, list.notes.size).flat_map(at => list.row(at, script).bytes)
  }

  io.with_stdout(add => {
    add(list.header(script))
    for at in 0..list.notes.size { add(list.row(at, script)) }
  })
}

fn report_command(error: cli.Error) -> u8 {
  if error.reason is not :repeated { return cli.report(error) }
  io.report(exit_bad_input, "motif: {error.name} was given more than once")
}

fn report_lost_output(error: io.Error) -> u8 {
  io.report(exit_lost_output, "motif: the list is incomplete: {error}")
}

fn report_unknown_part(name: Str, instruments: [Instrument]) -> u8 {
  names = instruments.map(each => "`{each.name}`")
  declared = if names.is_empty() { "none" } else { names.join(", ") }
  report = "motif: no instrument is named `{name}`; the script declares {declared}"
  io.print_error(printf.replace_control_chars(report))
  exit_bad_input
}

fn report_mistake(file_name: Str, mistake: Mistake) -> u8 {
  // The file may have any name, and the message may quote any part of the script.
  report = "{file_name}:{mistake.place.text()}: {mistake.message}"
  io.print_error(printf.replace_control_chars(report))
  exit_bad_input
}

fn check_range(notes: [Note], ranges: Ranges, script: Script, file_name: Str) -> u8 {
  spec outside = notes.filter(note => ranges.is_unplayable(note))
  claim result == if outside.is_empty() { 0 } else { 1 }

  // Just those notes are gathered. Each group gets one trace, in order, and each trace is printed.
  claim before repeats.gather(gathered) { identical(gathered, outside) }
  claim if outside.is_empty() {
    tracing.explain never called
  } else {
    last repeats.gather(_) returned groups and tracing.explain.calls.size == groups.size
  }

  claim before tracing.explain(group, against, _, _) {
    last repeats.gather(_) returned groups
      and tracing.explain.calls.size < groups.size
      and identical(group, groups[tracing.explain.calls.size])
      and every note in group { ranges.applies(against, note) }
  }

  claim after tracing.explain(_, _, _, _) returned text { io.print_error(text) called }

  unplayable = ranges.unplayable(notes)
  if unplayable.is_empty() { return 0 }

  for group in repeats.gather(unplayable) {
    range = ranges.for_note(group[0]) else panic("a note that is unplayable has a range")
    io.print_error(tracing.explain(group, range, script, file_name))
  }

  io.print_error(tracing.summary(unplayable, notes, ranges))
  exit_unplayable
}

fn warn(notes: [Note], ranges: Ranges) {
  claim if warnings.find(notes, ranges) is some(warning) {
    io.print_error.calls.size == 1 and io.print_error(warning.line()) called
  } else {
    io.print_error never called
  }

  if warnings.find(notes, ranges) is some(warning) { io.print_error(warning.line()) }
}

// Only `print_and_check` calls these three, so its claims about them hold for a whole run.
claim never uses print_list except [print_and_check]
claim never uses check_range except [print_and_check]
claim never uses warn except [print_and_check]

// Prints the list, checks its notes and gives any warning. Returns the exit code.
fn print_and_check(list: Listing, script: Script, range_option: Range?, file_name: Str) -> u8 {
  spec in_force = Ranges {
    instruments: script.instruments,
    script_range: script.range,
    range_option,
  }

  claim print_list.calls.size == 1
  claim before print_list(printed, of) { identical(printed, list) and identical(of, script) }

  // The listed notes are checked at sounding pitch, once the whole list has been written.
  claim before check_range(notes, ranges, traced, _) {
    print_list returned _
      and identical(notes, list.notes)
      and identical(ranges, in_force)
      and identical(traced, script)
  }

  // The check's answer is the exit code. A list that couldn't be written is never a success.
  claim if print_list failed _ { result == 3 } else { check_range called and result <= 1 }
  claim every check_range(_, _, _, _) returned code { result == code }

  // A warning is about the check that has just ended, and nothing follows it.
  claim warn.calls.size == if result <= 1 { 1 } else { 0 }
  claim before warn(notes, ranges) {
    last check_range(checked, against, _, _) returned _
      and identical(notes, checked)
      and identical(ranges, against)
  }

  claim after warn(_, _) returned _ { io.print_error never called and io.report never called }

  print_list(list, script) catch e { return report_lost_output(e) }
  ranges = Ranges { instruments: script.instruments, script_range: script.range, range_option }
  code = check_range(list.notes, ranges, script, file_name)
  warn(list.notes, ranges)
  code
}

fn run(file_name: Str, text: Str, range_option: Range?, part_name: Str?) -> u8 {
  // What's printed is the list of a script that was read to its end.
  claim before print_and_check(list, script, option, _) {
    last parser.parse(text) returned parsed
      and identical(script, parsed)
      and last Listing.of(script, part_name) returned listed
      and identical(list, listed)
      and option == range_option
  }

  // A script gets either one list or a refusal. Once it's read, its only mistakes are the limits'.
  claim print_and_check.calls.size == if result == 2 { 0 } else { 1 }
  claim (result == 2) == (report_mistake called or report_unknown_part called)
  claim report_unknown_part called == Listing.of failed UnknownPart(_)
  claim before report_mistake(_, reported) {
    parser.parse failed _
      or any evaluate.piece(_) failed found { found == reported }
      or any player.extract(_, _, _) failed found { found == reported }
  }

  // Nothing changes the list's exit code, or follows its warning.
  claim every print_and_check(_, _, _, _) returned code { result == code }
  claim after print_and_check(_, _, _, _) returned _ {
    io.print_error never called and io.report never called
  }

  script = parser.parse(text) catch stopped {
    return report_mistake(file_name, limits.first_mistake(stopped))
  }

  list = Listing.of(script, part_name) catch e {
    return match e {
      Mistake(mistake) => report_mistake(file_name, mistake)
      UnknownPart(part) => report_unknown_part(part.name, script.instruments)
    }
  }

  print_and_check(list, script, range_option, file_name)
}

fn main() -> u8 {
  // Once a script's bytes are in, it gets a list or a mistake with its place, unless --part names
  // none of its instruments.
  claim io.Reader.read_all never returned _
    or print_list called
    or report_mistake called
    or report_unknown_part called

  // What's run is all that was read, with the command's options, and the exit code is passed on.
  claim before run(_, text, range_option, part_name) {
    last io.Reader.read_all(_) returned bytes
      and text.bytes == bytes
      and last cli.read<Options>(_) returned options
      and range_option == options.range
      and part_name == options.part
  }

  claim every run(_, _, _, _) returned code { result == code }

  options = cli.read<Options>("motif", reject_repeats: true) catch e { return report_command(e) }
  file_name = if options.script is some(file) { "{file.text()}" } else { "<stdin>" }
  bytes = io.reader_or_stdin(options.script?.path()).read_all() catch e {
    return io.report(exit_bad_input, "motif: {e}")
  }

  text = tokens.decode(bytes) catch mistake { return report_mistake(file_name, mistake) }
  run(file_name, text, options.range, options.part)
}
