// motif [--range LOW..HIGH] [--part NAME] [SCRIPT]
//
// Runs a script, and prints the notes that it plays. It traces those that are out of range on
// standard error.
import cli
import io
import printf
import ./beats { Grid }
import ./evaluate
import ./instrument { Instrument, Range }
import ./limits
import ./listing
import ./motif { Note }
import ./parser
import ./place { Mistake }
import ./player { Reading }
import ./range_check { Ranges }
import ./repeats
import ./syntax { Script }
import ./tokens
import ./tracing
import ./warnings

// Runs a motif script, or standard input if none is named, and prints a timed list of its notes.
data Options {
  script: cli.File?,
  // check notes on no instrument against this, such as C4..C6, in place of the script's range
  range: Range?,
  part: Text?,  // list only this instrument's notes, as its player reads them
}

Options is cli.Cli {
  script as "SCRIPT", range as "--range LOW..HIGH", part as "--part NAME"
}

const exit_unplayable = 1
const exit_bad_input = 2
const exit_lost_output = 3

// Standard output only ever gets the list, or the help for the command line.
claim never uses Stdout except [print_notes, print_part, cli.read, cli.report]

fn print_notes(notes: [Note], grid: Grid, instruments: [Instrument]) {
  claim if succeeds {
    io.printed()
      == listing.header(instruments)
        + notes.flat_map(note => listing.row(note, grid, instruments).bytes)
  }

  io.with_stdout(add => {
    add(listing.header(instruments))
    for note in notes { add(listing.row(note, grid, instruments)) }
  })
}

fn print_part(readings: [Reading], grid: Grid) {
  claim if succeeds {
    io.printed()
      == listing.short_header + readings.flat_map(each => listing.part_row(each, grid).bytes)
  }

  io.with_stdout(add => {
    add(listing.short_header)
    for reading in readings { add(listing.part_row(reading, grid)) }
  })
}

fn report_command(error: cli.Error) -> u8 {
  if error.reason is not :repeated { return cli.report(error) }
  io.report(exit_bad_input, "motif: {error.name} was given more than once")
}

fn report_lost_output(error: io.Error) -> u8 {
  io.report(exit_lost_output, "motif: the list is incomplete: {error}")
}

fn report_unknown_part(name: Str, instruments: [Instrument]) -> u8 {
  names = instruments.map(each => "`{each.name}`")
  declared = if names.is_empty() { "none" } else { names.join(", ") }
  report = "motif: no instrument is named `{name}`; the script declares {declared}"
  io.print_error(printf.replace_control_chars(report))
  exit_bad_input
}

fn report_mistake(file_name: Str, mistake: Mistake) -> u8 {
  // The file may have any name, and the message may quote any part of the script.
  report = "{file_name}:{mistake.place.text()}: {mistake.message}"
  io.print_error(printf.replace_control_chars(report))
  exit_bad_input
}

fn check_range(notes: [Note], ranges: Ranges, script: Script, file_name: Str) -> u8 {
  spec outside = notes.filter(note => ranges.is_unplayable(note))
  claim result == if outside.is_empty() { 0 } else { 1 }

  // Just those notes are gathered. Each group gets one trace, in order, and each trace is printed.
  claim before repeats.gather(gathered) { identical(gathered, outside) }
  claim if outside.is_empty() {
    tracing.explain never called
  } else {
    last repeats.gather(_) returned groups and tracing.explain.calls.size == groups.size
  }

  claim before tracing.explain(group, against, _, _) {
    last repeats.gather(_) returned groups
      and tracing.explain.calls.size < groups.size
      and identical(group, groups[tracing.explain.calls.size])
      and every note in group { ranges.applies(against, note) }
  }

  claim after tracing.explain(_, _, _, _) returned text { io.print_error(text) called }

  unplayable = ranges.unplayable(notes)
  if unplayable.is_empty() { return 0 }

  for group in repeats.gather(unplayable) {
    range = ranges.for_note(group[0]) else panic("a note that is unplayable has a range")
    io.print_error(tracing.explain(group, range, script, file_name))
  }

  io.print_error(tracing.summary(unplayable, notes, ranges))
  exit_unplayable
}

fn warn(notes: [Note], ranges: Ranges) {
  claim if warnings.find(notes, ranges) is some(warning) {
    io.print_error.calls.size == 1 and io.print_error(warning.line()) called
  } else {
    io.print_error never called
  }

  if warnings.find(notes, ranges) is some(warning) { io.print_error(warning.line()) }
}

// Lists and checks one instrument's share of `listed`, which is the full list.
fn run_part(name: Str, listed: [Note], script: Script, file_name: Str, range_option: Range?) -> u8 {
  claim report_unknown_part called == script.instruments.all(each => each.name != name)
  claim before player.extract(from, instrument, of) {
    identical(from, listed)
      and identical(of, script)
      and script.instruments.get(instrument) is some(its)
      and its.name == name
  }

  claim before print_part(readings, grid) {
    last player.extract(_, _, _) returned part and readings == part.readings and grid == script.grid
  }

  // Only the part's notes are checked, and at sounding pitch.
  claim before check_range(notes, ranges, traced, _) {
    last player.extract(_, _, _) returned part
      and identical(notes, part.notes)
      and identical(ranges.instruments, script.instruments)
      and identical(traced, script)
  }

  instrument = script.instruments.find_where(each => each.name == name)
    else return report_unknown_part(name, script.instruments)
  part = player.extract(listed, instrument, script) catch mistake {
    return report_mistake(file_name, mistake)
  }

  print_part(part.readings, script.grid) catch e { return report_lost_output(e) }
  ranges = Ranges { instruments: script.instruments, script_range: script.range, range_option }
  code = check_range(part.notes, ranges, script, file_name)
  warn(part.notes, ranges)
  code
}

fn run(file_name: Str, text: Str, range_option: Range?, part_name: Str?) -> u8 {
  // What's listed is the whole piece of a script that was read to its end and is within the limits.
  claim before print_notes(notes, grid, instruments) {
    part_name is none
      and last parser.parse(parsed) returned script
      and parsed == text
      and grid == script.grid
      and identical(instruments, script.instruments)
      and last evaluate.piece(evaluated) returned piece
      and identical(evaluated, script)
      and last listing.in_playing_order(unsorted) returned sorted
      and identical(unsorted, piece)
      and identical(notes, sorted)
  }

  // A part is taken from that same list, and is printed in its place.
  claim before run_part(name, notes, of, _, _) {
    part_name == name
      and last parser.parse(parsed) returned script
      and parsed == text
      and identical(of, script)
      and last evaluate.piece(evaluated) returned piece
      and identical(evaluated, script)
      and last listing.in_playing_order(unsorted) returned sorted
      and identical(unsorted, piece)
      and identical(notes, sorted)
  }

  claim print_notes.calls.size + print_part.calls.size <= 1

  // A script that was read is refused only by the limits, and a refused script gets no list.
  claim before report_mistake(_, reported) {
    parser.parse failed _
      or any evaluate.piece(_) failed found { found == reported }
      or any player.extract(_, _, _) failed found { found == reported }
  }

  claim (result == 2) == (report_mistake called or report_unknown_part called)
  claim (result == 2) == not (print_notes called or print_part called)

  // A list that couldn't be written is never taken for a success.
  claim (result == 3) == (print_notes failed _ or print_part failed _)

  // The notes that were listed are checked. Those on no instrument go by --range if there is one,
  // or else by the script's range. `run_part` claims what is checked for a part.
  claim before check_range(notes, ranges, traced, _) {
    part_name is not none
      or (last parser.parse(_) returned script
        and identical(traced, script)
        and identical(ranges.instruments, script.instruments)
        and ranges.script_range == script.range
        and ranges.range_option == range_option
        and last listing.in_playing_order(_) returned sorted
        and identical(notes, sorted))
  }

  // The check is never skipped, and its answer is the exit code.
  claim (print_notes never returned _ and print_part never returned _) or check_range called
  claim every check_range(_, _, _, _) returned code { result == code }

  // Just the lists that were written may get a warning. It's about the check that has just ended,
  // and nothing follows it.
  claim warn.calls.size == if result <= 1 { 1 } else { 0 }
  claim before warn(notes, ranges) {
    ranges.range_option == range_option
      and last check_range(checked, against, _, _) returned _
      and identical(notes, checked)
      and identical(ranges, against)
  }

  claim after warn(_, _) returned _ { io.print_error never called and io.report never called }

  script = parser.parse(text) catch stopped {
    return report_mistake(file_name, limits.first_mistake(stopped))
  }

  piece = evaluate.piece(script) catch mistake { return report_mistake(file_name, mistake) }
  notes = listing.in_playing_order(piece)
  if part_name is some(name) {
    return run_part(name, notes, script, file_name, range_option)
  }

  print_notes(notes, script.grid, script.instruments) catch e { return report_lost_output(e) }
  ranges = Ranges { instruments: script.instruments, script_range: script.range, range_option }
  code = check_range(notes, ranges, script, file_name)
  warn(notes, ranges)
  code
}

fn main() -> u8 {
  // Once a script's bytes are in, it gets a list or a mistake with its place, unless --part names
  // none of its instruments.
  claim io.Reader.read_all never returned _
    or print_notes called
    or print_part called
    or report_mistake called
    or report_unknown_part called

  // What's run is all that was read, with the command's options, and the exit code is passed on.
  claim before run(_, text, range, part_name) {
    last io.Reader.read_all(_) returned bytes
      and text.bytes == bytes
      and last cli.read<Options>(_) returned options
      and range == options.range
      and part_name == options.part
  }

  claim every run(_, _, _, _) returned code { result == code }

  options = cli.read<Options>("motif", reject_repeats: true) catch e { return report_command(e) }
  file_name = if options.script is some(file) { "{file.text()}" } else { "<stdin>" }
  bytes = io.reader_or_stdin(options.script?.path()).read_all() catch e {
    return io.report(exit_bad_input, "motif: {e}")
  }

  text = tokens.decode(bytes) catch mistake { return report_mistake(file_name, mistake) }
  run(file_name, text, options.range, options.part)
}
