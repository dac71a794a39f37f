// intercom --listen HOST:PORT --building FILE --data DIR
//
// An intercom relay for a building of serviced apartments. PROTOCOL.md describes the protocol.
import cli
import net
import settings
import system
import tasks
import server/config
import server/listener
import server/saved_state
import ./admission
import ./arrivals
import ./doorkeeper
import ./invitations { Invitations }
import ./relay
import ./sessions { Sessions }
import ./stays { Stays }
import ./visits { Visit }
import ./building { Building, Plan }
import ./names { Name }
import ./sign_in { DeviceTokens }
import ./state { database }
import ./talk
import ./timers

// The claims on these callers cover every way to issue a pass or an invitation, or to manage a
// stay.
claim never uses Visit.new except [admission.admit, doorkeeper.show_pass]
claim never uses admission.admit except [relay.run]
claim never uses doorkeeper.show_pass except [relay.run]
claim never uses Invitations.add except [relay.run]
claim never uses Invitations.spend_use except [arrivals.enter]
claim never uses Stays.check_in except [relay.run]
claim never uses Stays.check_out except [relay.run]
claim never uses Stays.change_end except [relay.run]
claim never uses Stays.move_guest except [relay.run]

// A guest's stay is checked wherever a session begins or is handed its notices.
claim never uses Sessions.open except [relay.join]
claim never uses Sessions.take_notices except [relay.collect_news, Sessions.close]

// No reply or notice is left waiting in the relay's own buffer.
claim never uses listener.Connection.send except [talk.send_now]

data Options is cli.Cli {
  listen: net.Address,  // where panels, handsets and desks connect
  building: cli.File,   // the building's plan, in JSON
  data: cli.File,       // the folder for saved data
}

fn load_site(plan_file: Path) -> talk.Site {
  plan = settings.json_file<Plan>(plan_file)
  building = Building(plan) catch e { fail config.exit_error(2, "bad building plan: {e}") }
  talk.Site { building, tokens: load_tokens(building) }
}

fn load_tokens(building: Building) -> DeviceTokens {
  panels = config.tokens_from_env("PANEL_TOKENS")
  desks = config.tokens_from_env("DESK_TOKENS")
  if panels.overlaps(desks) {
    fail config.exit_error(2, "a panel has the same token as a desk")
  }

  for panel in panels.names() {
    if not (Name.of(panel) is some(name) and building.area_of_panel(name) is not none) {
      fail config.exit_error(2, "PANEL_TOKENS names {panel}, which isn't a panel in the plan")
    }
  }

  DeviceTokens { panels, desks }
}

fn serve(address: net.Address, site: talk.Site) {
  has_listened = listener.serve(
    address.host,
    address.port,
    talk.options,
    port => Console.line("listening on {address.line_with_port(port)}"),
    connection => talk.handle_connection(edit connection, site),
    talk.send_goodbye,
    background: timers.run,
  )
  if not has_listened { tasks.quit(1) }
}

fn main() {
  system.private_file_modes()  // so that this machine's other users can't read what it saves
  options = cli.read<Options>("intercom")
  site = load_site(options.building.path())
  with saved_state.Store = database.open_in(options.data.path()) {
    database.upkeep().run(() => serve(options.listen, site))
  }
}
