// What one tree's panel is playing, and how far it has got.
import ./session { RepairId }

// In a pause, the tree is either finished or waiting for a prediction.
pub type Scene = pause | repair(RepairId)
pub type Heading = forward | still

// `progress` goes from 0 at the start of the scene to 1 at its end.
pub data Playhead { scene: Scene = :pause, progress: F64 = 0.0, heading: Heading = :still }

pub fn Playhead.playing(scene: Scene) -> Playhead { Playhead { scene, heading: :forward } }

const repair_seconds = 1.3

pub fn Playhead.advance(edit self, seconds: F64) {
  if @heading == :still { return }

  @progress = min(@progress + seconds / repair_seconds, 1.0)
  if @progress == 1.0 { @heading = :still }
}

// The progress, with a gentle start and stop.
pub fn Playhead.eased(self) -> F64 { @progress * @progress * (3.0 - 2.0 * @progress) }
