// Mission control watches the flight, and its nerves go as the fuel does.
import ./remarks { Topic, remarks_on }
import ./rules/booster { skim_height }
import ./rules/legs { footprint_radius }
import ./rules/mission { Mission }
import ./rules/rosettes { drove }
import ./rules/scratch { scratch_in }

// In seconds: how long a remark stays up before ordinary news, or small talk, can replace it.
const time_to_read: F32 = 4
const awkward_silence: F32 = 7

// This many through the farmer's gate is more than a shuffle for elbow room.
const stream = 25

pub table Nerves | chatter: Topic {
  calm           | :calm_chatter
  tense          | :tense_chatter
  frayed         | :frayed_chatter
}

// `script` chooses among the ways of saying each thing.
pub type Radio {
  pub readonly remark: Text = "",
  pub readonly nerves: Nerves = :calm,
  script: Size,
  full_tank: Size,
  said: List<Topic> = [],
  spoke_at: F32 = 0,
}

pub fn Radio.new(mission: Mission, script: Size) -> Radio {
  var radio = Radio { script, full_tank: mission.booster.fuel }
  radio.speak(:greeting, mission)
  radio
}

pub fn Radio.speak(edit self, topic: Topic, mission: Mission) {
  choices = remarks_on(topic)
  @remark = choices[(@script + @said.count(other => other == topic)) % choices.size]
  @said.push(topic)
  @spoke_at = mission.seconds()
}

pub fn Radio.watch(edit self, mission: Mission) {
  @nerves = @nerves_in(mission)
  silence = mission.seconds() - @spoke_at
  if @news(mission).first_where(topic => not @said.has(topic)) is some(topic) {
    if silence > time_to_read or (is_urgent(topic) and silence > 1) { @speak(topic, mission) }
  } else if silence > awkward_silence and mission.phase is :flying {
    @speak(@nerves.chatter, mission)
  }
}

fn is_urgent(topic: Topic) -> Bool {
  topic is :sheep_below | :braking | :fumes | :touchdown | :veered | :ran_dry
}

fn Radio.nerves_in(self, mission: Mission) -> Nerves {
  if mission.phase is :landed or mission.booster.fuel > @full_tank / 2 { return :calm }
  if mission.booster.seconds_of_fuel() > 20 { :tense } else { :frayed }
}

// All that's worth a remark just now, with the most pressing first.
fn Radio.news(self, mission: Mission) -> List<Topic> {
  match mission.phase {
    :flying => @news_in_flight(mission)
    :landed => those_that_apply([
      (:touchdown, true),
      (:scratch, scratch_in(mission) is not none and mission.seconds_since_flight() > 11),
      (:surrounded, mission.sheep_within(mission.booster.at, footprint_radius) > 10),
      (:gate_shut, mission.gate_state() is :shut),
    ])
    :ditching(ditch) => those_that_apply([
      (:ran_dry, ditch.cause is :dry_tank),
      (:veered, ditch.cause is not :dry_tank),
      (:splash, mission.booster.height < 0),
      (:gate_shut, mission.gate_state() is :shut),
    ])
  }
}

fn Radio.news_in_flight(self, mission: Mission) -> List<Topic> {
  (fuel, green) = (mission.booster.seconds_of_fuel(), mission.field.pasture.tufts.size)
  is_landing = mission.booster.height < skim_height - 2
  gate = mission.gate_state()
  those_that_apply([
    (:sheep_below, is_landing and mission.hazard() == :sheep),
    (:fumes, fuel <= 5),
    (:braking, is_landing and mission.hazard() is none),
    (:low_tank, 11 < fuel <= 15),
    (:gate_shut, gate is :shut),
    (:full_tally, mission.tally >= drove),
    (:through_gate, gate is :open and stream <= mission.tally < drove),
    (:wrong_way, gate is :open and mission.tally <= -stream),
    (
      :bare_spot,
      mission.moor.flats.any(flat => mission.sheep_within(flat.center, footprint_radius) == 0),
    ),
    (:half_tank, @nerves is :tense),
    (:plan, gate is :open),
    (:grass, green > 200),
    (:river, green > 900),
  ])
}

fn those_that_apply(topics: [(Topic, Bool)]) -> List<Topic> {
  topics.filter(((_, applies)) => applies).map(((topic, _)) => topic)
}
