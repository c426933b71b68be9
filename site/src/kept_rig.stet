// The last good rig and mark, which the browser keeps apart from the drive.
import storage
import ./rules/rig { Rig }

live saved = storage.slot("rig", Rig {}, on.outside_change: @changes_elsewhere += 1)

pub live current = @saved.value

// How often another tab has changed the rig.
pub var changes_elsewhere = 0

pub fn keep(rig: Rig) {
  if rig != @current { @saved.set(rig) }
}
