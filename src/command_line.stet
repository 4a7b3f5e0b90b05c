// What the command line can ask for. The comments on `Command` and its options are the help.
import cli
import time { Date }
import ./eligibility { Minimum, Percent }
import ./period { Period }

// Reads a choir's attendance register.
pub type Command =
  | list(register: cli.File, Concert)        // list who may sing each piece, with reasons
  | evening(register: cli.File, date: Date)  // show who held each position at a date's rehearsals

pub data Concert {
  date: Date?,                // use the roster of this day, and ignore later lines
  since: Date?,               // ignore rehearsals before this day
  pieces: List<Text>,         // list only this piece
  minimum: Minimum = 2,       // how many rehearsals of a piece a singer needs
  percent: Percent = 75,      // the share that they need of those they were called to
  rulings: cli.File? = none,  // apply the director's excuses, make-ups, allowances and limits
  dress: Date? = none,        // make this day's rehearsal compulsory for its pieces
}

pub Command is cli.Cli

pub Concert is cli.Cli {
  date as "--concert DATE",
  since as "--since DATE",
  pieces as "--piece TITLE",
  rulings as "--rulings FILE",
  dress as "--dress DATE"
}

// The register has nothing on what the command line asked about.
pub data NotFound { message: Text }

pub fn Concert.period(self) -> Period {
  claim result.first == @since and result.last == @date

  Period { first: @since, last: @date }
}
