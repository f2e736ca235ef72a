// The element id of each socket's button.
import ./stage { Socket }

pub fn of(socket: Socket) -> HtmlName { "socket-{socket}" }

// It's none for the id of any other element.
pub fn parse(id: Str) -> Socket? { Socket.of(try (try id.strip_prefix("socket-")).to_int()) }
