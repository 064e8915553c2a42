// A request as it's being put together, which may not have all of its pans yet.
import ./rules/kitchen { Pan, PanCount }
import ./rules/rhythm { Length }

// There's a length for each place, whether or not a pan has been picked for it.
pub data Draft { picks: List<Pan>, lengths: List<Length>, keeps_time: Bool }

pub fn Draft.blank(pan_count: PanCount) -> Draft {
  Draft { picks: [], lengths: List.filled(pan_count, Length(1)), keeps_time: false }
}

pub fn Draft.is_blank(self) -> Bool { @picks.is_empty() and @lengths.all(length => length == 1) }

pub fn Draft.fits(self, pan_count: PanCount) -> Bool {
  @lengths.size == pan_count
    and @picks.all(pan => 0 <= pan < pan_count)
    and @picks.all(pan => @picks.count(other => other == pan) == 1)
}
