// The keyboard's shortcuts.
import widgets/shortcuts { Command }

pub type Action = release_here | trace_here | measure | start_over | pause | finish | help

pub const commands: List<Command<Action>> = [
  Command { id: Action.release_here, label: "Release a square over what’s in view", keys: "r" },
  Command { id: Action.trace_here, label: "Trace two bobs from the view’s middle", keys: "t" },
  Command { id: Action.measure, label: "Measure a slip", keys: "m" },
  Command { id: Action.start_over, label: "Start over", keys: "s" },
  Command { id: Action.pause, label: "Pause or resume", keys: "p" },
  Command { id: Action.finish, label: "Finish the chosen map", keys: "f" },
  Command { id: Action.help, label: "Show this help", keys: "?" },
]
