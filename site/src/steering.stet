// The keys and buttons for running that are being held down.
import ./rules/game { Heading }

// A key goes by its name, and a button by the pointer that's on it.
var held = Map<Text, Heading>()

// The latest one wins.
pub live heading = @held.values().last() else Heading.still

pub fn hold(control: Str, way: Heading) { @held[control] = way }

pub fn release(control: Str) { @held.retain((other, _) => other != control) }

pub fn release_all() { @held = Map() }
