// All that mission control has to say.

pub type Topic =
  | greeting
  | plan
  | grass
  | river
  | through_gate
  | wrong_way
  | full_tally
  | gate_shut
  | bare_spot
  | braking
  | sheep_below
  | half_tank
  | low_tank
  | fumes
  | calm_chatter
  | tense_chatter
  | frayed_chatter
  | siren
  | touchdown
  | surrounded
  | scratch
  | veered
  | ran_dry
  | splash

pub fn remarks_on(topic: Topic) -> List<Text> {
  match topic {
    :greeting => [
      "Booster, your landing field is nominal, apart from being sheep.",
      "Good morning, booster. What we took for snow has started chewing.",
      "We did book the field. We have it in writing.",
    ]
    :plan => [
      "Gold rings are flat. Start a low pass inside one, and lead them through the farmer's gate.",
      "New plan: thaw a trail from a gold ring through the gate with the arrow. And keep going.",
    ]
    :grass => [
      "That's grass. You have made grass. With a rocket.",
      "Telemetry confirms a lawn.",
      "Eleven years of engine development. Lovely stripe, though.",
    ]
    :river => [
      "They're following the freshest bite. Keep it coming.",
      "We have flow. Fluid Dynamics would like a word afterward.",
    ]
    :through_gate => [
      "They're going through the farmer's gate. He's asking what you charge.",
      "The tally is climbing. We have reassigned Orbital Mechanics to counting.",
    ]
    :wrong_way => [
      "The tally is going down. The farmer says that the arrow was a hint.",
      "Wrong way through the gate, booster. We now owe the farmer sheep.",
    ]
    :full_tally => [
      "Two hundred through the gate! The farmer very nearly nodded.",
      "That's the tally made. You are the most expensive sheepdog in history.",
    ]
    :gate_shut => [
      "The farmer has shut the gate. It's the first thing today that has done as it was asked.",
      "Gate shut and latched. The farmer would like to know if you were born in a barn.",
    ]
    :bare_spot => [
      "Ground! There's actual ground in that ring. Draw them well clear, then hurry back.",
      "We have a hole in the sheep. Repeat, a hole in the sheep.",
    ]
    :braking => [
      "Landing burn. Try not to look delicious.",
      "Braking now. Be advised that you are cooking breakfast.",
    ]
    :sheep_below => [
      "Sheep below. Sheep below! SHEEP BELOW.",
      "That is not ground, booster. That has ears.",
    ]
    :half_tank => [
      "Half a tank. No cause for alarm. We've shut the alarm in a cupboard.",
      "Fuel at half. Sheep at full.",
    ]
    :low_tank => [
      "Fifteen seconds. The flight director is lying on the floor.",
      "Fifteen seconds. I had a good job at the bank.",
    ]
    :fumes => ["FIVE SECONDS. PLEASE. SHOO.", "Five seconds. Tell my family it was sheep."]
    :calm_chatter => [
      "We've rung the farmer. He says they do that.",
      "Range Safety tried counting them, and can't be woken.",
      "All stations are go. The sheep are stay.",
      "Weather reports light frost, and total wool cover.",
    ]
    :tense_chatter => [
      "Somebody has suggested a dog. Where would we get a dog?",
      "The manual has nine hundred pages, and not one ewe.",
      "I have two doctorates, booster.",
      "The farmer has rung back. He'd like you to do the top field next.",
    ]
    :frayed_chatter => [
      "That one looked at me. No. No, it didn't.",
      "We went to SPACE this morning.",
      "Baa. Baa? BAA. I'm trying everything.",
    ]
    :siren => [
      "Siren confirmed. Effect on sheep: none.",
      "A hundred and forty decibels. We think one swallowed.",
      "The village has evacuated. The sheep have not.",
      "Please stop. It comes through our headsets.",
    ]
    :touchdown => [
      "Touchdown! TOUCHDOWN! People are hugging the printer.",
      "Contact. Engine off. Nobody is to mention wool again.",
    ]
    :surrounded => [
      "Recovery can't reach you. They give the reason as sheep.",
      "Booster, you are now part of the flock.",
    ]
    :scratch => [
      "We're seeing a rhythmic load on leg three. Oh. She's having a scratch.",
      "That leg cost four million, and it's getting just the right spot.",
    ]
    :veered => ["Abort, abort. Proceed to the pond.", "Veering off. The pond has been informed."]
    :ran_dry => ["That was the fuel. Next stop, pond.", "Tank's dry. You won't be."]
    :splash => [
      "Splashdown. Not one of them looked up.",
      "We'll call it a water landing. There were no witnesses.",
    ]
  }
}
