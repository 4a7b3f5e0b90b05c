// Reads the register and the rulings as far as the concert, and checks them.
import ./cross_check
import ./dated_file { is_cut_at, up_to }
import ./history { Evening, History }
import ./identity
import ./period { Period }
import ./register { Entry }
import ./roster { Singer, SingerId }
import ./ruling_book
import ./rulings { Ruling }

// `entries`, `resolved` and `written` run from the top of their files to the period's end.
// `evenings` are those in the period, and `singers` is the roster at its end. Only `read` makes
// these, so the old reader has agreed.
pub type Records {
  pub readonly period: Period,
  pub readonly entries: List<Entry>,
  pub readonly evenings: List<Evening>,
  pub readonly singers: List<Singer>,
  pub readonly resolved: List<Ruling<SingerId>>,
  pub readonly first_ignored_entry: Entry?,
  pub readonly first_ignored_ruling: Ruling<Text>?,
  pub readonly history: ProofOnly<History>,
  pub readonly written: ProofOnly<List<Ruling<Text>>>,
}
  claim @history.is_replay_of(@entries)
  claim @evenings == @history.evenings.filter(evening => @period.has(evening.date))
  claim roster.are_members(@singers, @history.roster.choir())
  claim every ruling in @written { ruling_book.fits(@entries, ruling) }
  claim identity.are_resolved(@entries, @written, @resolved)

// These are the two texts' lines up to the period's end. No line is ignored in silence: the rest of
// each file is just its first ignored line and those below.
pub spec fn Records.are_from(self, register_text: Str, rulings_text: Str, period: Period) -> Bool {
  @period == period
    and register.parse(register_text) returns entries
    and @entries == up_to(entries, period.last)
    and is_cut_at(entries, period.last, @first_ignored_entry)
    and rulings.parse(rulings_text) returns written
    and @written == up_to(written, period.last)
    and is_cut_at(written, period.last, @first_ignored_ruling)
}

// Rule 5. These evenings, and no others, passed the check against the old reader.
pub spec fn Records.were_checked(self, register_text: Str) -> Bool {
  any cross_check.check(source, period, checked) returned _ {
    source == register_text and period == @period and checked == @evenings
  }
}

// The order of the steps decides which mistake is named, if there are several.
pub fn Records.read(register_text: Str, rulings_text: Str, period: Period) -> Records {
  claim if succeeds { result.are_from(register_text, rulings_text, period) }
  claim if succeeds { result.were_checked(register_text) }

  var entries = register.parse(register_text)
  first_ignored_entry = dated_file.cut_after(edit entries, period.last)
  history = History.replay(entries)

  var written = rulings.parse(rulings_text)
  first_ignored_ruling = dated_file.cut_after(edit written, period.last)
  resolved = identity.resolve(written, entries)

  evenings = history.evenings.filter(evening => period.has(evening.date))
  cross_check.check(register_text, period, evenings)
  Records {
    period,
    entries,
    evenings,
    singers: history.roster.singers(),
    resolved,
    first_ignored_entry,
    first_ignored_ruling,
    history: proof_only(history),
    written: proof_only(written),
  }
}
