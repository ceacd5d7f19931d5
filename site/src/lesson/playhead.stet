// What one tree's panel is playing, and how far it has got.
import ./session { RepairId }

// An operation begins with a search past some nodes, and the change that adds or removes its key.
// In a pause, the tree is either finished or waiting for a prediction.
pub type Scene = search(stops: Int) | change | pause | repair(RepairId)
pub type Heading = forward | backward | still

// `progress` goes from 0 at the start of the scene to 1 at its end.
pub data Playhead { scene: Scene = :pause, progress: F64 = 0.0, heading: Heading = :still }

pub fn Playhead.playing(scene: Scene) -> Playhead { Playhead { scene, heading: :forward } }

pub fn Scene.is_search_or_change(self) -> Bool { self is :search(_) | :change }

fn Scene.seconds(self) -> F64 {
  match self {
    :search(stops) => 0.1 + 0.22 * F64(stops)
    :change => 0.6
    :pause | :repair(_) => 1.3
  }
}

fn Playhead.has_arrived(self) -> Bool {
  @progress == if @heading == :backward { 0.0 } else { 1.0 }
}

// Goes on from where it is, or starts from the other end if it has nowhere left to go.
pub fn Playhead.play(edit self, heading: Heading) {
  @heading = heading
  if @has_arrived() { @progress = 1.0 - @progress }
}

pub fn Playhead.hold_at(edit self, progress: F64) { (@progress, @heading) = (progress, :still) }

pub fn Playhead.advance(edit self, seconds: F64) {
  if @heading == :still { return }

  distance = seconds / @scene.seconds()
  @progress = (@progress + if @heading == :forward { distance } else { -distance }).clamp(0.0, 1.0)
  if not @has_arrived() { return }
  match @scene {
    :search(_) => self = Playhead.playing(:change)
    :change => self = Playhead {}
    :pause | :repair(_) => @heading = :still
  }
}

// The progress, with a gentle start and stop.
pub fn Playhead.eased(self) -> F64 { @progress * @progress * (3.0 - 2.0 * @progress) }
