// The drive in progress, which the browser keeps and every tab shares.
import storage
import ./kept_rig
import ./rules/drive { Card, Drive, Stop }
import ./rules/skills { Skill }

live saved = storage.slot("drive", Drive {})

pub live current = @saved.value

pub fn note_hop(card: Card) { @saved.change(it => it.note_hop(card)) }

pub fn record(stop: Stop) { @saved.change(it => it.record(stop)) }

pub fn go_on() {
  (seed, rig) = (new_seed(), kept_rig.current.path_to_drill())
  @saved.change(it => it.go_on(seed, rig))
}

pub fn practice(skill: Skill) {
  (seed, rig) = (new_seed(), kept_rig.current.path_to_drill())
  @saved.change(it => it.practice(skill, seed, rig))
}

fn new_seed() -> u32 { u32(Random.below(1 << 32)) }
