// The state of the interface, and what the player can do to it.
import ./clues { Clue }
import ./grid { Direction }
import ./scout { Scout }
import ./world { ValleyNumber, World }

// The last thing that there was to tell her.
pub type News = arrived | found(List<Clue>) | found_nothing | too_late_to_look

pub data App { world: Frozen<World>, scout: Scout, news: News, shows_heights: Bool = false }

pub fn App.new(number: ValleyNumber) -> App {
  invented = World.invent(number)
  App { scout: Scout.new(invented.valley.trailhead), world: Frozen.of(invented), news: :arrived }
}

pub fn App.seen_clues(self) -> List<Clue> { @world.clues.filter(clue => @scout.has_seen(clue)) }

fn App.announce_finds(edit self, known: [Clue]) {
  fresh = @seen_clues().filter(clue => not known.has(clue))
  if not fresh.is_empty() { @news = :found(fresh) }
}

pub fn App.walk(edit self, direction: Direction) {
  known = @seen_clues()
  @scout.walk(@world.valley, direction)
  @announce_finds(known)
}

pub fn App.look(edit self) {
  known = @seen_clues()
  @news = if @scout.look() { :found_nothing } else { :too_late_to_look }
  @announce_finds(known)
}
