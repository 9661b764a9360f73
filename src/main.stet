// The command. This is the only module that reads or writes files.
import cli
import io
import system
import ./design
import ./report

// Weaves the cloth that DESIGN describes, and prints its size and its loose spans.
data Options { design: cli.File }

Options is cli.Cli { design as "DESIGN" }

fn complain(exit_code: u8, message: Str) -> u8 {
  io.report(exit_code, "weave: {system.unquoted_line(message)}")
}

fn main() -> u8 {
  options = cli.read<Options>("weave") catch e { return cli.report(e) }
  source = io.read_text(options.design.path()) catch e { return complain(2, e.unquoted()) }
  cloth = design.parse(source) catch e {
    return complain(1, "{options.design}:{e.line}:{e.column}: {e.message}")
  }

  Console.print(report.summary(cloth).trim_end())
  0
}
