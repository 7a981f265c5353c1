// The command that drives the library. Nothing else reads a file or prints.
import cli
import io
import overtime { Awards, Period, audit, carry, close, explain, read_awards, read_period, settle }
import system

// Says whose turn it is for overtime.
type Command =
  | settle(period: cli.File)  // assign the open shifts
  | audit(period: cli.File, awards: cli.File)  // compare the actual awards with the plan
  | close(period: cli.File, awards: cli.File)  // judge the actual awards, and list what's owed
  | carry(period: cli.File, awards: cli.File, CarryOptions)  // print the next period, as JSON
  | explain(period: cli.File, shift: Text)  // show why one shift goes to whom it does

data CarryOptions {
  from: overtime.Time?,  // when the next period begins, to leave out past work and leave
}

Command is cli.Cli
CarryOptions is cli.Cli { from as "--from TIME" }

// Says which file is wrong, and how.
data BadInput { message: Text }

fn load<T: Owned, E: Shown>(file: cli.File, parse: fn([u8]) -> T fails E) -> T {
  source = io.read(file.path()) catch e { fail BadInput { message: "{e.unquoted()}" } }
  parse(source) catch e { fail BadInput { message: "{file.text()}: {e}" } }
}

fn report_on_awards<E: Shown>(
  period_file: cli.File,
  awards_file: cli.File,
  report: fn(Period, Awards) -> Text fails E,
) -> Text {
  period = load(period_file, read_period)
  awards = load(awards_file, source => read_awards(source, period))
  report(period, awards) catch e { fail BadInput { message: "{period_file.text()}: {e}" } }
}

fn run(command: Command) -> Text {
  match command {
    :settle(period_file) => {
      period = load(period_file, read_period)
      overtime.settlement_text(settle(period))
    }
    :audit(period_file, awards_file) => {
      report_on_awards(period_file, awards_file, (period, awards) => {
        overtime.audit_text(audit(settle(period), awards))
      })
    }
    :close(period_file, awards_file) => {
      report_on_awards(period_file, awards_file, (period, awards) => {
        overtime.closing_text(close(period, awards))
      })
    }
    :carry(period_file, awards_file, options) => {
      report_on_awards(period_file, awards_file, (period, awards) => {
        closed = close(period, awards)
        overtime.write_period(match options.from {
          some(time) => overtime.carry_from(closed, overtime.instant_of(time))
          none => carry(closed)
        })
      })
    }
    :explain(period_file, name) => {
      period = load(period_file, read_period)
      shift = period.shifts.find_where(each => each.name == name)
        else fail BadInput { message: "{period_file.text()}: there's no shift named {name}" }
      overtime.explanation_text(explain(settle(period), shift))
    }
  }
}

fn main() -> u8 {
  command = cli.read<Command>("overtime") catch e { return cli.report(e) }
  output = run(command) catch e {
    return io.report(2, "overtime: {system.unquoted_line(e.message)}")
  }

  io.write_stdout(output) catch e { return io.report(3, "overtime: output was lost: {e}") }
  0
}
