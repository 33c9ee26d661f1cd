// The drawn values that several subjects' tests share.

pub type RadioDelay = Int where 0 <= it <= 2000
pub type DelayTicks = Int where 0 <= it <= 15
pub type SilentTicks = Int where 0 <= it <= 40
pub type FlyingHeight = Int where 0 <= it <= 10
pub type LegSpeed = Int where 0 <= it <= 10
pub type LegTicks = Int where 3 <= it <= 15

// A straight part of a blind flight. The bearing and the heading are in 256ths of a turn.
pub data Leg { bearing: u8, heading: u8, m_per_s: LegSpeed, ticks: LegTicks, is_wet: Bool }

pub type PromptCount = Int where 1 <= it <= 80

// A radio that delivers some readings at once and then delays a few, so that those are overtaken.
pub data Radio { prompt: PromptCount, late: List<RadioDelay> }

pub fn Radio.delays(self) -> List<Int> { List.filled(@prompt, 0) + @late.map(delay => Int(delay)) }

pub type LegIndex = Int where 0 <= it < 4

// The meter may be silent from the start of some leg until the landing, or from take-off until
// then.
pub type Meter = works | stops(LegIndex) | starts(LegIndex)

pub fn Meter.is_silent(self, leg: Int) -> Bool {
  match self {
    :works => false
    :stops(at) => leg >= at
    :starts(at) => leg < at
  }
}
