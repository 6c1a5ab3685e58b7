// The rigs that several files of tests use.
import ./rig_builder { Rig, build_rig }

// A talk show. The talkback leaks and the guest has an echo, unless a scene mutes those
// connections.
pub fn add_show(handle: Str = "ann", mic: Text = "Mic") -> Rig {
  build_rig(
    [
      (mic, :microphone),         // 1
      ("Talkback", :microphone),  // 2
      ("Guest", :guest),          // 3
      ("Desk", :mixer),           // 4
      ("Stream", :broadcast),     // 5
    ],
    [
      (mic, "Desk", 5),         // 1
      ("Guest", "Desk", 150),   // 2
      ("Talkback", "Desk", 2),  // 3
      ("Desk", "Guest", 140),   // 4
      ("Desk", "Stream", 30),   // 5
    ],
    private: ["Talkback"],
    handle: handle,
  )
}

// Adds a scene of the talk show that has no leak and no echo, and returns its path.
pub fn add_safe_scene(show: Rig, name: Str) -> Text {
  show.add_scene(name, [show.connection("Talkback", "Desk"), show.connection("Desk", "Guest")])
}

// A gaming stream with a guest, Bo. The team leaks by 2, and Bo has an echo by 7.
pub fn add_studio() -> Rig {
  build_rig(
    [
      ("Mic", :microphone),    // 1
      ("Team", :playback),     // 2
      ("Game", :playback),     // 3
      ("Bo", :guest),          // 4
      ("Pc", :mixer),          // 5
      ("Desk", :mixer),        // 6
      ("Send", :mixer),        // 7
      ("Cans", :headphones),   // 8
      ("Stream", :broadcast),  // 9
    ],
    [
      ("Game", "Pc", 10),      // 1
      ("Team", "Pc", 10),      // 2
      ("Pc", "Desk", 10),      // 3
      ("Mic", "Desk", 10),     // 4
      ("Bo", "Desk", 10),      // 5
      ("Desk", "Stream", 10),  // 6
      ("Desk", "Send", 10),    // 7
      ("Mic", "Send", 10),     // 8
      ("Send", "Bo", 10),      // 9
      ("Team", "Cans", 10),    // 10
      ("Desk", "Cans", 10),    // 11
    ],
    private: ["Team"],
  )
}

// Speakers bleed into the microphone by connection 4, which puts the team on air.
pub fn add_room() -> Rig {
  build_rig(
    [
      ("Mic", :microphone),       // 1
      ("Team", :playback),        // 2
      ("Game", :playback),        // 3
      ("Desk", :mixer),           // 4
      ("Monitor", :mixer),        // 5
      ("Speakers", :headphones),  // 6
      ("Stream", :broadcast),     // 7
    ],
    [
      ("Team", "Monitor", 10),      // 1
      ("Game", "Monitor", 10),      // 2
      ("Monitor", "Speakers", 10),  // 3
      ("Speakers", "Mic", 10),      // 4
      ("Mic", "Desk", 10),          // 5
      ("Game", "Desk", 10),         // 6
      ("Desk", "Stream", 10),       // 7
    ],
    private: ["Team"],
  )
}
