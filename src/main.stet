// joinery FILE
//
// Prints a cutting sheet for each timber of a frame, or else what's wrong with its description.
import cli
import io
import printf
import ./collisions
import ./description { Description }
import ./frames
import ./grammar
import ./joints { Joint }
import ./layout
import ./mistakes { Rejected }
import ./peg_collisions
import ./pegs { Peg }
import ./sheets { Sheet }

// Prints a cutting sheet for each timber in a frame.
//
// FILE describes the frame, like this. Use - for standard input.
//
//   units mm
//   post P at 0 0 0 size 200 200 3000 end bottom faces south west
//   beam B at 200 0 2000 size 3000 150 200 end west faces top south
//   joint J tenon B into P length 100 from south 40 to 80 from top 0 to 200
//
// `at` is the corner that's farthest west, south and down. It and `size` are
// given east, north and up, and leave out tenons. `end` and `faces` say what
// the sheet measures from.
data Options { file: cli.FileOrDash }

Options is cli.Cli { file as "FILE" }

fn read_lines(file: cli.FileOrDash) -> List<List<u8>> {
  var lines = List<List<u8>>()
  io.reader_or_stdin(file.path()).each_line(line => lines.push(copy line))
  lines
}

// The lines describe a sound frame, and the text is that frame's sheets.
spec fn is_schedule_for(text: [u8], lines: [List<u8>]) -> Bool {
  any parsed: Description {
    grammar.describe(lines, parsed.units, parsed.timbers, parsed.joints, parsed.pegs)
      and any fitted: List<Joint> {
        any placed: List<Peg> {
          frames.fits_together(parsed, fitted, placed)
            and collisions.are_clear(fitted)
            and peg_collisions.are_clear(placed, fitted)
            and any drawn: List<Sheet> {
              sheets.are_sheets_for(drawn, parsed.timbers, fitted, placed)
                and layout.is_printout_of(text, drawn, parsed.units)
            }
        }
      }
  }
}

fn convert(lines: [List<u8>]) -> Text {
  claim if succeeds { is_schedule_for(result, lines) }

  // A crash can leave NULs in place of statements, so no line may have one anywhere.
  claim if succeeds {
    every line in lines { not line.has(0) }
  }

  // It's refused only for the mistakes that were found in it.
  claim if description.parse(lines) fails Rejected(found) {
    fails Rejected(rejected) and rejected == found
  }

  claim if description.parse(lines) returns parsed {
    if frames.assemble(parsed) fails Rejected(found) {
      fails Rejected(rejected) and rejected == found
    } else {
      succeeds
    }
  }

  frame = frames.assemble(description.parse(lines))
  layout.write_sheets(sheets.for_frame(frame), frame.units)
}

fn report_rejection(file: cli.FileOrDash, rejected: Rejected) {
  claim every mistake in rejected.mistakes {
    any io.print_error(text) returned _ { text.ends_with(":{mistake.line}: {mistake.message}") }
  }

  claim io.print_error.calls.size == rejected.mistakes.size

  name = if file.path() is none { "<stdin>" } else { printf.replace_control_chars(file.text()) }
  for mistake in rejected.mistakes { io.print_error("{name}:{mistake.line}: {mistake.message}") }
}

fn run(file: cli.FileOrDash) -> u8 {
  // The sheets are written in one piece, and only once the whole frame has passed.
  claim before io.write_stdout(text) {
    any read_lines(from) returned lines { from == file and is_schedule_for(text, lines) }
  }

  claim io.write_stdout.calls.size <= 1
  claim never uses Stdout except [io.write_stdout]

  // Neither the sheets nor a rejection is kept back, and the exit code says which it was.
  claim read_lines(file) called
  claim after read_lines(_) returned lines { convert(lines) called }
  claim after convert(_) returned text { io.write_stdout(text) called }
  claim after convert(_) failed Rejected(rejected) { report_rejection(file, rejected) called }
  claim (result == 0) == (io.write_stdout returned _)
  claim (result == 1) == (convert failed _)

  lines = read_lines(file) catch e { return io.report(2, "joinery: {e}") }
  text = convert(lines) catch rejected {
    report_rejection(file, rejected)
    return 1
  }

  io.write_stdout(text) catch e {
    return io.report(3, "joinery: the sheets are incomplete: {e}")
  }

  0
}

fn main() -> u8 {
  options = cli.read<Options>("joinery") catch e { return cli.report(e) }
  run(options.file)
}
