// reconcile ORIGINAL COPY... [--width N | --csv]
import cli
import io
import system
import ./guide
import ./originals
import ./outline
import ./reconcile
import ./report
import ./sheet

const default_width = 120

// Prints a questionnaire with each vendor's answers beside it, and shows the questions that were
// reworded, moved or removed.
data Options {
  original: cli.File,
  copies: Copies,
  width: Width?,  // the page's width in columns (default: the terminal's, or 120)
  csv: Bool,      // print a sheet for a spreadsheet in place of the report
} where not csv or width is none, "--width can't be used with --csv"

type Copies = List<cli.File> where it.size > 0, "needs at least one vendor's copy"
type Width = u16 where it >= 20, "must be at least 20"

Options is cli.Cli {
  original as "ORIGINAL", copies as "COPY", width as "-w --width"
}

// The ways that a run can fail. Each one holds the message for the user.
type Failure = bad_input(Text) | write_failed(Text)

fn read_text(file: cli.File) -> Text {
  bytes = io.reader(file.path()).read_all() catch e { fail Failure.bad_input(e.unquoted()) }
  if bytes.utf8() is some(text) { return text }
  line = bytes.split('\n').list().find_where(each_line => each_line.utf8() is none)
    else panic("bad UTF-8 is on some line")
  fail Failure.bad_input("{file.text()}: line {line + 1} isn't UTF-8; save the file as UTF-8 text")
}

fn page_width(options: Options) -> Int {
  if options.width is some(width) { return width }
  if Terminal.is_terminal(:output)
      and Terminal.size(:output) is :ok(columns, _)
      and Width.of(columns) is some(width) {
    return width
  }

  default_width
}

fn read_vendor(
  original: outline.Outline,
  reader: guide.Guide,
  name: Str,
  text: Str,
) -> report.Vendor {
  claim result.name == name and outline.has_all_of(result.reconciled.returned, text)
  claim result.reconciled == reconcile.reconcile(original, result.reconciled.returned)

  report.Vendor { name, reconciled: reconcile.reconcile(original, reader.read_copy(text)) }
}

fn output_text(original: outline.Outline, vendors: [report.Vendor], options: Options) -> Text {
  claim if options.csv {
    result == sheet.text(original, vendors)
  } else {
    any page_width returned width { result == report.text(original, vendors, width) }
  }

  if options.csv {
    sheet.text(original, vendors)
  } else {
    report.text(original, vendors, page_width(options))
  }
}

fn run(options: Options) {
  // The report or sheet is made from the files that were named, each under its own name.
  claim before output_text(asked, columns, _) {
    (any read_text(from) returned text {
      from.text() == options.original.text() and outline.has_all_of(asked, text)
    })
      and columns.size == options.copies.size
      and every at, vendor in columns {
        vendor.name == options.copies[at].text()
          and vendor.reconciled == reconcile.reconcile(asked, vendor.reconciled.returned)
          and any read_text(from) returned text {
            from.text() == vendor.name and outline.has_all_of(vendor.reconciled.returned, text)
          }
      }
  }

  claim if succeeds {
    any output_text(_, _, given) returned text {
      given.csv == options.csv and io.printed() == text.bytes
    }
  }

  original = originals.read(read_text(options.original))
  if original.all(item => item.label().is_empty()) {
    fail Failure.bad_input(
      "{options.original.text()}: no numbered sections or questions were found"
    )
  }

  reader = guide.Guide.new(original)
  var vendors = List<report.Vendor>()
  for file in options.copies {
    vendors.push(read_vendor(original, reader, file.text(), read_text(file)))
  }

  output = output_text(original, vendors, options)
  io.with_stdout(printer => printer(output)) catch e {
    fail Failure.write_failed("the output is incomplete: {e.text()}")
  }

  if options.csv {
    io.print_error(report.summary_lines(original, vendors).join("\n"))
  }
}

// Prints the message on standard error, with any control characters escaped, and returns the code.
fn report_error(exit_code: u8, message: Str) -> u8 {
  io.report(exit_code, "reconcile: {system.unquoted_line(message)}")
}

pub fn main() -> u8 {
  options = cli.read<Options>("reconcile") catch e { return cli.report(e) }
  run(options) catch failure {
    return match failure {
      :bad_input(message) => report_error(2, message)
      :write_failed(message) => report_error(3, message)
    }
  }

  0
}
