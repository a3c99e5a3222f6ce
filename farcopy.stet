// Keeps a distant copy of a disk that's usable whenever the main site goes silent.
//
// A Journal at the main site takes the writes, and makes frames. A Mirror at the far site takes the
// frames, and answers each. You carry the messages between them. Most frames have blocks,
// but an idle journal sends checks, to learn whether its mirror has restarted.
//
// A Mirror can take over as a Journal, and a Journal can step down to be its Mirror. The new
// journal's first frames are then questions, which ask what blocks its mirror needs.

pub module

must only panic explicitly

import ./core/disk
import ./core/journal
import ./core/mirror
import ./core/wire

pub type Volume = disk.Volume
pub type Count = disk.Count
pub type Timeout = journal.Timeout
pub type Options = journal.Options
pub type Journal = journal.Journal
pub type Status = journal.Status
pub type Mirror = mirror.Mirror
pub type Takeover = mirror.Takeover
pub type BadWrite = journal.BadWrite
pub type WrongSize = journal.WrongSize
pub type BadMessage = wire.BadMessage
