// The latest sending of an invitation that's yet to be accepted, as it's saved.
import ../roles { Role }

// `role` is the one that was sent. An admin may have promoted the invitee since.
pub data Sending { sender_id: Text, role: Role }
