import cli
import io
import system
import ./advice
import ./conflicts
import ./cutting_list
import ./design { Design }
import ./plan
import ./preview
import ./reader

// Works out where to cut woven strips so that their blocks line up when they're sewn side by side.
//
// DESIGN is a file, or - for standard input, with lines like these:
//
//   length 180
//   hem 2
//   pattern gold
//     block babadua 10
//     block plain 10 adjustable 8 to 12
//   strips gold gold gold
//   align 1 babadua with 2 plain
//   align 2 babadua middle with 3 plain end offset 5
//   top 1 babadua
//   warp 1500
//   have gold 600 from 12
//     flaw 200 to 210
//
// The optional line `top 1 babadua` makes a babadua on strip 1 start exactly at the top edge of the
// finished cloth, with the hem above it. Add `middle` or `end` to put that point of it there.
data Options { design: cli.FileOrDash }

Options is cli.Cli { design as "DESIGN" }

table Exit    | code: u8 {
  planned     | 0
  conflict    | 1
  bad_input   | 2
  lost_output | 3
}

fn read_design(file: cli.FileOrDash) -> Design {
  input = io.reader_or_stdin(file.path())
  text = input.read_all().into_text()
    else fail reader.Mistake { line: none, message: "the design isn't UTF-8 text" }
  reader.read_design(text)
}

fn answer(design: Design) -> (Exit, Text) {
  // The page is that of the plan that was inspected.
  claim if plan.make(design) returns some(made) {
    result.0 == :planned and result.1 == page_for(design, made)
  }

  claim if plan.make(design) returns none { result.0 == :conflict }

  made = plan.make(design)
    else return (
      :conflict,
      conflicts.describe(design, conflicts.find(design)) + advice.advise(design),
    )

  (:planned, page_for(design, made))
}

fn page_for(design: Design, made: plan.Plan) -> Text {
  proved require every band in made.bands { band.is_accounted_for(design.length, design.hem) }
  claim result.starts_with(cutting_list.describe(design, made))
  claim result.ends_with(preview.draw(design, made.marks))

  "{cutting_list.describe(design, made)}\n{preview.draw(design, made.marks)}"
}

fn report_error(exit: Exit, message: Str) -> u8 {
  io.report(exit.code, "kente: {system.unquoted_line(message)}")
}

fn main() -> u8 {
  // A design that's read is answered, and that answer is printed whole unless the code says not.
  claim after read_design(_) returned design { answer(design) returned _ }
  claim every answer(_) returned given {
    result == Exit.lost_output.code or (result == given.0.code and io.printed() == given.1.bytes)
  }

  options = cli.read<Options>("kente") catch e { return cli.report(e) }
  design = read_design(options.design) catch e {
    return match e {
      reader.Mistake(mistake) => report_error(:bad_input, mistake.describe())
      io.Error(error) => report_error(:bad_input, "{error}")
    }
  }

  (exit, text) = answer(design)
  io.with_stdout(print => print(text)) catch e {
    return report_error(:lost_output, "the output is incomplete: {e}")
  }

  exit.code
}
