// The rigs that several files of tests use.
import ./rig_builder { Rig, build_rig }

// A talk show. The talkback leaks and the guest has an echo, unless a scene mutes those
// connections.
pub fn add_show(handle: Str = "ann", mic: Text = "Mic") -> Rig {
  build_rig(
    [
      (mic, :microphone),         // 1
      ("Talkback", :microphone),  // 2
      ("Guest", :guest),          // 3
      ("Desk", :mixer),           // 4
      ("Stream", :broadcast),     // 5
    ],
    [
      (mic, "Desk", 5),         // 1
      ("Guest", "Desk", 150),   // 2
      ("Talkback", "Desk", 2),  // 3
      ("Desk", "Guest", 140),   // 4
      ("Desk", "Stream", 30),   // 5
    ],
    private: ["Talkback"],
    handle: handle,
  )
}

// Adds a scene of the talk show that has no leak and no echo, and returns its path.
pub fn add_safe_scene(show: Rig, name: Str) -> Text {
  show.add_scene(name, [show.connection("Talkback", "Desk"), show.connection("Desk", "Guest")])
}
