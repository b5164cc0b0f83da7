// Returns an event as in "acknowledged 3", with a message's id or a packet's number.
pub fn describe(event: Event) -> Text {
  match event {
    :acknowledged(message) => "acknowledged {message.id}"
    :expired(message) => "expired {message.id}"
    :replaced(message) => "replaced {message.id}"
    :packet_lost(number) => "lost {number}"
  }
}
