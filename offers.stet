// Renegotiates the channels of a live session by offer and answer.

pub module

import ./channels

pub type Direction = channels.Direction
pub type Channel = channels.Channel
pub type Channels = channels.Channels
pub type Terms = channels.Terms
