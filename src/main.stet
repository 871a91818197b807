// dispose: deletes contract folders when their retention periods end.
import cli
import file_details
import io
import sockets
import time { Date }
import unix
import zone
import ./batch_folders { BatchNumber }
import ./commands { Places }
import ./display { quoted }
import ./disposal
import ./failures { Mistakes, Refusal }
import ./removal
import ./schedule

// Every schedule is for the local date, or for the day that `--on` gave.
claim before schedule.Schedule.new(_, day) {
  commands.today returned day or commands.parse_day returned day
}

// Only `run` destroys anything, and it claims to keep to the local date.
claim never uses disposal.carry_out except [commands.run]

// Apart from saving its records and changing modes, the program only changes a disk by unlinking
// one name at a time in an approved run. So it never renames, empties a file or removes a tree.
claim never uses files except [
  files.read,
  io.lock,
  io.sync,
  io.make_folders,
  io.save,
  io.save_new,
  io.Folder.open_to_edit,
  io.Folder.sync,
  file_details.set_metadata,
  unix.FileControl.check_write_access_in,
  io.Folder.remove,
  io.Folder.remove_folder_if_empty,
]

claim never uses io.Folder.remove except [removal.destroy]
claim never uses io.Folder.remove_folder_if_empty except [removal.destroy]
claim never uses removal.destroy except [disposal.carry_out]

// Deletes contract folders when their retention periods end.
data Options {
  register: cli.File?,  // the folder of the register's CSV files (default: register)
  archive: cli.File?,   // the folder that holds the contracts' folders (default: archive)
  records: cli.File?,   // the folder for batches and disposal records (default: records)
  command: Command,
}

type Command =
  | review(Outlook)  // show each folder's disposal date, and why overdue-looking ones are kept
  | holds  // list the contracts that each hold covers, and what has become of their folders
  | propose(Outlook)  // save the folders that are due as a batch, for approval
  | show(batch: BatchNumber)  // print a batch or its record, with every file
  | approve(batch: BatchNumber, Approver)  // allow a batch to be destroyed
  | run(batch: BatchNumber)  // check an approved batch again, destroy it and write its record
  | cancel(batch: BatchNumber)  // close a batch without destroying any more of it

// The date is kept as text, so that a refusal can repeat it.
data Outlook {
  on: cli.AnyText?,  // judge the register by this day, YYYY-MM-DD (default: today)
}

Outlook is cli.Cli { on as "--on DATE" }

fn Outlook.day(self) -> Date? { commands.parse_day((try @on).text()) }

data Approver { by: Name }
type Name = Text where not it.is_blank(), "can't be blank"

Approver is cli.Cli { by as "--by NAME" }

Options is cli.Cli {
  register as "--register FOLDER"
  archive as "--archive FOLDER"
  records as "--records FOLDER"
  command as "COMMAND"
}

// Whether `as_of` is the day that was written after `--on`, or none if there was no such option.
spec fn Outlook.means(self, as_of: Date?) -> Bool {
  given = @on else return as_of is none
  as_of is not none and as_of == Date.parse(given.text())
}

fn run(options: Options) -> u8 {
  claim before commands.review(_, as_of) {
    options.command is :review(outlook) and outlook.means(as_of)
  }

  claim before commands.propose(_, as_of) {
    options.command is :propose(outlook) and outlook.means(as_of)
  }

  places = Places {
    register: options.register?.path() else "register",
    archive: options.archive?.path() else "archive",
    records: options.records?.path() else "records",
  }

  var exit_code: u8 = 0
  io.write_stdout(match options.command {
    :review(outlook) => commands.review(places, outlook.day())
    :holds => commands.holds(places)
    :propose(outlook) => commands.propose(places, outlook.day())
    :show(batch) => commands.show(places, batch)
    :approve(batch, approver) => commands.approve(places, batch, approver.by)
    :cancel(batch) => commands.cancel(places, batch)
    :run(batch) => {
      // A signal stops the run between two files, and what has gone by then is recorded.
      (record, _) = sockets.until_signal([:int, :term, :hup], 1m, () => commands.run(places, batch))
      if not record.is_complete { exit_code = 1 }
      record.text
    }
  })

  exit_code
}

pub fn main() -> u8 {
  options = cli.read<Options>("dispose") catch e { return cli.report(e) }
  run(options) catch failure {
    io.print_error(
      "dispose: " + match failure {
        Mistakes(mistakes) =>
          "the register has to be mended first:\n  " + mistakes.lines.join("\n  ")
        Refusal(refusal) => refusal.message
        removal.UnknownOutcome(entry) =>
          "the disk failed, and there's no telling yet whether {quoted(entry.path)} was removed"
        io.Error(error) => "{error}"
        zone.UnknownZone(error) => "{error}"
      }
    )

    2
  }
}
