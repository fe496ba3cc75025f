// An observing guide for an astronomy club. routes/ has the HTTP API, state.stet has the stored
// data, and the other modules work out the sky. NOTES.md lists what must always hold.
//
// This is what must never happen, listed under what stops it.
//
// The claims on `picker.pick`, which `next.advice_for` ties to the store and the reply. They take
// dimming.stet's formulas as right, and the facts that track.stet, dawn.stet and star_hop.stet say
// are only tested.
// - A member is sent to, or by way of, something that's behind the skyline, in a cloudy patch or
//   fainter than her limit, now or in 5 minutes.
// - She's sent out in daylight, or along a hop that doesn't fit her field of view.
// - She's told that she has more minutes than she does, or 5 fewer.
// - She's sent to what can wait while another target vanishes, or is offered less time than she
//   needs while another has enough.
// - She's told that there's no target when there is.
// - She names an object and is offered another.
//
// The claims on `Misses.new`:
// - A miss rests an object that now looks a magnitude brighter.
// - A miss holds anything back after she has found its object there.
//
// The proofs in award.stet:
// - An object counts twice toward an award, or one is earned too soon.
//
// `State.rules` in state_rules.stet, whichever route tries:
// - A member changes the catalog, a site, an award, or another member's rows.
// - The club is left without an organizer.
// - A wall all round is saved as a rooftop with no width.
// - A report keeps the wrong dimmed magnitude, or that's altered later.
// - A report of cloud leaves no patch, or leaves it in the wrong place.
//
// A test of those rules in state.tests, since each limit on reports is for one member:
// - A report is refused because others have used up a limit.
//
// access.stet, and the proofs in privacy.stet:
// - Someone reads another member's rows, or those make a difference to her targets or awards.
//
// The claim on `accounts.leave`:
// - An account is deleted without its password.
//
// The compiler, which checks that a `read` route saves nothing:
// - Naming an object changes what's stored.

import cores
import settings
import system
import server/auth
import server/config
import server/http
import server/members
import server/private_rows
import server/saved_state
import ./access
import ./privacy
import ./routes/accounts
import ./routes/awards
import ./routes/catalog
import ./routes/log
import ./routes/next
import ./routes/setups
import ./routes/sites
import ./state { database, organizer_role }

// A member's rows can only be read for her, once she has signed in.
claim never uses private_rows.read_as except [access.viewer_for, access.writer_for]

// It skips `State.rules`, so it would let the last organizer leave.
claim never uses members.delete_account

// Only this route may remove an account, since it's proved to confirm her password first.
claim never uses members.remove_account except [accounts.leave]

fn add_routes(edit router: http.Router<Text>) {
  accounts.add_routes(edit router)
  catalog.add_routes(edit router)
  sites.add_routes(edit router)
  setups.add_routes(edit router)
  log.add_routes(edit router)
  awards.add_routes(edit router)
  next.add_routes(edit router)
  router.health("/healthz", () => true)
}

fn sign_in(request: http.SignInRequest) -> auth.SignIn<Text> {
  members.identify_caller(request, database.members())
}

// HOSTS lists the names that the server answers to, and DATA is the folder for its data. This is
// `pub` so that the scenes' helpers can start it.
pub fn main() {
  system.private_file_modes()  // so that this machine's other users can't read what it saves
  host = settings.host("HOST") else "127.0.0.1"
  port = settings.port("PORT") else 8080

  http_config = http.Config {
    max_body: 65_536,
    staff_role: organizer_role,
    logged_params: ["id"],  // The log shows each write's :id, so it mustn't be a secret.
  }

  // Check the settings first, since opening the data may upgrade it, and that can't be undone.
  http_config.validate(host)
  with saved_state.Store = database.open() {
    members.add_admin_from_env("ORGANIZER_NAME", "ORGANIZER_PASSWORD", database, organizer_role)
    cores.each(config.core_count(port), _ => {
      http.serve(
        host,
        port,
        http_config,
        sign_in,
        http.coded_errors,
        add_routes,
        store: database.upkeep(),
      )
    })
  }
}
