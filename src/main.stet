// An observing guide for an astronomy club. routes/ has the HTTP API, state.stet has the stored
// data, and the other modules work out the sky. NOTES.md lists what must always hold.
//
// What must never happen, and what stops it:
// - A member is sent behind the skyline, to what's in a cloudy patch now or in 5 minutes, out in
//   daylight, or along a hop that doesn't fit her field of view. The claims on `picker.pick` rule
//   those out.
// - She's sent to what can wait while another target vanishes, or is told that there's none when
//   there is. They rule those out too. routes/next.stet ties a pick to the store and the reply.
// - She's offered less time than she needs while a target that she could reach has enough. They
//   rule that out too.
// - She's told that she has more minutes than she does, or 5 fewer. They rule that out as well,
//   given two facts about the sky that are only tested. track.stet and dawn.stet state them.
// - She's sent to or by way of something that looks fainter than her limit, or her target fades at
//   a fifth minute of those that she's told. They rule those out, given dimming.stet's formulas.
// - A miss rests an object that now looks a magnitude brighter, or holds anything back after she
//   has found its object there. They rule those out, by way of the claims on `Misses.new`.
// - She names an object and is offered another. The claims on `next.advice_for` rule that out.
// - Naming an object changes what's stored. The compiler checks that a `read` route saves nothing.
// - A report of cloud leaves no patch, or leaves it in the wrong place. `State.rules` refuses that.
// - A report keeps the wrong dimmed magnitude, or that's altered later. `State.rules` refuses that.
// - A report is refused because others have used up a limit. Each limit on reports is for one
//   member, which state.tests checks of `State.rules`.
// - An object counts twice toward an award, or one is earned too soon. See the proofs in
//   award.stet.
// - A member changes the catalog, a site or an award. `State.rules` refuses that, whichever route
//   tries.
// - A wall all round is saved as a rooftop with no width. `State.rules` refuses any such rooftop.
// - The club is left without an organizer. `State.rules` refuses that too.
// - An account is deleted without its password. The claim on `accounts.leave` rules that out.
// - Someone reads or changes another member's rows. access.stet and `State.rules` refuse that,
//   and privacy.stet proves that her targets and awards don't depend on them.

import cores
import settings
import system
import server/auth
import server/config
import server/http
import server/members
import server/private_rows
import server/saved_state
import ./access
import ./privacy
import ./routes/accounts
import ./routes/awards
import ./routes/catalog
import ./routes/log
import ./routes/next
import ./routes/setups
import ./routes/sites
import ./state { database, organizer_role }

// A member's rows can only be read for her, once she has signed in.
claim never uses private_rows.read_as except [access.viewer_for, access.writer_for]

// It skips `State.rules`, so it would let the last organizer leave.
claim never uses members.delete_account

// Only this route may remove an account, since it's proved to confirm her password first.
claim never uses members.remove_account except [accounts.leave]

fn add_routes(edit router: http.Router<Text>) {
  accounts.add_routes(edit router)
  catalog.add_routes(edit router)
  sites.add_routes(edit router)
  setups.add_routes(edit router)
  log.add_routes(edit router)
  awards.add_routes(edit router)
  next.add_routes(edit router)
  router.health("/healthz", () => true)
}

fn sign_in(request: http.SignInRequest) -> auth.SignIn<Text> {
  members.identify_caller(request, database.members())
}

// HOSTS lists the names that the server answers to, and DATA is the folder for its data.
pub fn main() {
  system.private_file_modes()  // so that this machine's other users can't read what it saves
  host = settings.host("HOST") else "127.0.0.1"
  port = settings.port("PORT") else 8080

  http_config = http.Config {
    max_body: 65_536,
    staff_role: organizer_role,
    logged_params: ["id"],  // The log shows each write's :id, so it mustn't be a secret.
  }

  // Check the settings first, since opening the data may upgrade it, and that can't be undone.
  http_config.validate(host)
  with saved_state.Store = database.open() {
    members.add_admin_from_env("ORGANIZER_NAME", "ORGANIZER_PASSWORD", database, organizer_role)
    cores.each(config.core_count(port), _ => {
      http.serve(
        host,
        port,
        http_config,
        sign_in,
        http.coded_errors,
        add_routes,
        store: database.upkeep(),
      )
    })
  }
}
