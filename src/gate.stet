// One round of the gate's work brings the public folder into line with the drafts, the register and
// the clock.
import ./drafts { Drafts, RegisterChanged }
import ./public { Public }
import ./register_file { Edition }

pub type Gate {
  register_path: Path,
  drafts: Drafts,
  site: Public,
  edition: Edition? = none,   // It's none while the register can't be read,
  stop_reason: Text? = none,  // and this says why.
}

pub fn Gate.open(register_path: Path, staging: Path, public_path: Path) -> Gate {
  Gate { register_path, drafts: Drafts.open(staging), site: Public.open(public_path) }
}

pub fn Gate.run_round(edit self) {
  @refresh_register()
  edition = @edition else return
  @drafts.update(edition, @site, @site.list()) catch RegisterChanged(_) {}
}

fn Gate.refresh_register(edit self) {
  if @edition is some(edition) and edition.is_current() { return }

  @edition = none
  @drafts.register_changed()
  loaded = Edition.load(@register_path) catch e {
    if @stop_reason != "{e}" { Log.line("STOPPED: can't read the register: {e}") }
    @stop_reason = "{e}"
    return
  }

  Log.line("figures in the register: {loaded.index.figures.size}")
  (@edition, @stop_reason) = (loaded, none)
}
