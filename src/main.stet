// dispose: deletes contract folders when their retention periods end.
import cli
import io
import sockets
import zone
import ./commands { Places }
import ./records { BatchNumber, Refusal }
import ./register { Mistakes }
import ./schedule

// Every schedule, even one that's made again in the middle of a run, is for the local date.
claim before schedule.Schedule.new(_, day) { commands.today returned day }

// Deletes contract folders when their retention periods end.
data Options {
  register: cli.File?,  // the folder of the register's CSV files (default: register)
  archive: cli.File?,   // the folder that holds the contracts' folders (default: archive)
  records: cli.File?,   // the folder for batches and disposal records (default: records)
  command: Command,
}

type Command =
  | review  // show each folder's disposal date, and why overdue-looking ones are kept
  | propose  // save the folders that are due as a batch, for approval
  | show(batch: BatchNumber)  // print a batch or its record, with every file
  | approve(batch: BatchNumber, Approver)  // allow a batch to be destroyed
  | run(batch: BatchNumber)  // check an approved batch again, destroy it and write its record
  | cancel(batch: BatchNumber)  // close a batch without destroying any more of it

data Approver { by: Name }
type Name = Text where not it.is_blank(), "can't be blank"

Approver is cli.Cli { by as "--by NAME" }

Options is cli.Cli {
  register as "--register FOLDER"
  archive as "--archive FOLDER"
  records as "--records FOLDER"
  command as "COMMAND"
}

fn run(options: Options) -> u8 {
  places = Places {
    register: options.register?.path() else "register",
    archive: options.archive?.path() else "archive",
    records: options.records?.path() else "records",
  }

  var exit_code: u8 = 0
  io.write_stdout(match options.command {
    :review => commands.review(places)
    :propose => commands.propose(places)
    :show(batch) => commands.show(places, batch)
    :approve(batch, approver) => commands.approve(places, batch, approver.by)
    :cancel(batch) => commands.cancel(places, batch)
    :run(batch) => {
      // A signal stops the run between two files, and what has gone by then is recorded.
      (record, _) = sockets.until_signal([:int, :term, :hup], 1m, () => commands.run(places, batch))
      if not record.is_complete { exit_code = 1 }
      record.text
    }
  })

  exit_code
}

pub fn main() -> u8 {
  options = cli.read<Options>("dispose") catch e { return cli.report(e) }
  run(options) catch failure {
    io.print_error(
      "dispose: " + match failure {
        Mistakes(mistakes) =>
          "the register has to be mended first:\n  " + mistakes.lines.join("\n  ")
        Refusal(refusal) => refusal.message
        io.Error(error) => "{error}"
        zone.UnknownZone(error) => "{error}"
      }
    )

    2
  }
}
