// The ways that a transfer can fail, the reasons that a device can stay paused, and what can stop
// the handlers from being run.

pub type TransferError =
  | no_answer    // The device didn't respond.
  | line_held    // Some device is holding a line, so the bus needs a recovery.
  | withdrawn    // It wasn't sent. Its caller gave up, or is a handler that has lost the bus.
  | unconfirmed  // It was cut off or timed out on the bus, and may have taken effect.

pub TransferError is Shown {
  fn text(self) -> Text {
    match self {
      :no_answer => "the device didn't answer"
      :line_held => "a device is holding the line"
      :withdrawn => "the transfer was withdrawn before it was sent"
      :unconfirmed => "the transfer didn't finish, and may have taken effect"
    }
  }
}

pub type PauseReason =
  | transfer_failed(TransferError)  // One of its handler's transfers failed.
  | handler_failed(Text)            // Its handler gave up, for this reason.
  | behind(Text)                    // Its multiplexer, which has this name, is paused.
  | suspended                       // It has been taken out of service.
  | not_set_up                      // It's waiting for a recovery or a restore to run its handler.

pub PauseReason is Shown {
  fn text(self) -> Text {
    match self {
      :transfer_failed(error) => "{error}"
      :handler_failed(reason) => reason
      :behind(mux) => "it's behind {mux}, which is paused"
      :suspended => "it's suspended"
      :not_set_up => "it hasn't been set up"
    }
  }
}

pub type Interruption =
  | superseded  // A recovery has started since, and takes over.
  | canceled    // Its caller was canceled or ran out of time.

pub Interruption is Shown {
  fn text(self) -> Text {
    match self {
      :superseded => "a recovery has taken over"
      :canceled => "its caller gave up"
    }
  }
}
