// Carries out a script's events, and returns what's to be printed.
import random
import ./act { Act }
import ./basics { DeviceName }
import ./game { Game }
import ./improvise
import ./report
import ./rivals
import ./script { Action, Event, Script }
import ./world { World }

pub type Simulation { game: Game, world: World, whims: random.Rng }

pub fn Simulation.new(script: Script, seed: Int) -> Simulation {
  // The network draws its own numbers, so a made-up run can be replayed as a script.
  Simulation {
    game: script.game,
    world: World(script.devices, seed),
    whims: random.stream(seed, 1),
  }
}

pub fn Simulation.improvise(edit self) -> Text { improvise.next_line(edit @whims, @game, @world) }

// For an act that only a bug could get refused.
fn Simulation.must_act(edit self, name: DeviceName, act: Act) {
  @world.act(name, act) catch refusal { panic("{refusal.message}") }
}

// The branches that this lists are the ones that a later `choose` is about.
fn Simulation.show(edit self, name: DeviceName, title: Str) -> Text {
  for story in @game.story_names() { @must_act(name, :ask(story)) }

  device = @world.devices[name]
  note = if device.has_unsaved() { " (without its unsaved progress)" } else { "" }
  report.of(@game, device.saved, "{title}{note}")
}

fn Simulation.perform_on(edit self, name: DeviceName, action: Action) -> Text? {
  match action {
    :act(act) => @world.act(name, act)
    :go_offline => @world.offline.add(name)
    :go_online => @world.offline.swap_remove(name)
    :show => return @show(name, name)
    :import_save(source) => @world.import_save(name, source)
  }

  none
}

// Fails if the device refuses, which changes nothing.
pub fn Simulation.perform(edit self, event: Event) -> Text? {
  match event {
    :on_device(name, action) => return @perform_on(name, action)
    :network(conditions) => @world.set_conditions(conditions)
    :wait(rounds) => @world.wait(rounds)
    :sync => @world.sync()
  }

  none
}

// After the script, the player is at the first device.
fn Simulation.home(self) -> DeviceName { @world.devices.key_at(0) }

// Has every device save, come online and sync. Returns the save that they then all hold.
pub fn Simulation.merge_all(edit self) -> Text {
  @world.sync_all()

  traffic = @world.network.traffic
  summary = "Synced {@world.devices.size.with_noun("device", "devices")}. "
    + "Packets so far: {traffic.sent} sent, {traffic.lost} lost, {traffic.repeated} repeated."
  "{summary}\n{@show(@home(), "Merged save")}"
}

pub data Choice { story: Text, branch_count: Int }

// The stories that have diverged in the save that `merge_all` showed.
pub fn Simulation.open_choices(self) -> List<Choice> {
  saved = @world.devices[@home()].saved
  @game.story_names()
    .map(story => Choice { story, branch_count: rivals.of(saved.story(story)).size })
    .filter(choice => choice.branch_count > 1)
}

pub fn Simulation.choose(edit self, story: Text, at: Int) { @must_act(@home(), :choose(story, at)) }
