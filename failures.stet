// The ways that the package's calls and handlers can fail, and the reasons that a device can stay
// paused. Users get these through reinit.stet.

pub data DuplicateName { name: Text }

pub DuplicateName is Shown {
  fn text(self) -> Text { "a device called {@name} is already registered" }
}

pub type TransferError =
  | no_answer    // The device didn't respond.
  | line_held    // Some device is holding a line, so the bus needs a recovery.
  | withdrawn    // It wasn't sent. Its caller gave up, or is a handler that has lost the bus.
  | unconfirmed  // It was cut off or timed out on the bus, and may have taken effect.

pub TransferError is Shown {
  fn text(self) -> Text {
    match self {
      :no_answer => "the device didn't answer"
      :line_held => "a device is holding the line"
      :withdrawn => "the transfer was withdrawn before it was sent"
      :unconfirmed => "the transfer didn't finish, and may have taken effect"
    }
  }
}

// What a handler fails with if the device answers, but can't be set up.
pub data HandlerFailed { reason: Text }

pub type PauseReason =
  | transfer_failed(TransferError)  // One of its handler's transfers failed.
  | handler_failed(Text)            // Its handler gave up, for this reason.
  | behind(Text)                    // Its multiplexer, which has this name, is paused.
  | suspended                       // It has been taken out of service.
  | not_set_up                      // It's waiting for a recovery or a restore to run its handler.

pub PauseReason is Shown {
  fn text(self) -> Text {
    match self {
      :transfer_failed(error) => "{error}"
      :handler_failed(reason) => reason
      :behind(mux) => "it's behind {mux}, which is paused"
      :suspended => "it's suspended"
      :not_set_up => "it hasn't been set up"
    }
  }
}

// Why a recovery didn't finish. The devices that it hadn't resumed stay paused.
pub type RecoveryError =
  | reset_failed
  | superseded  // Another recovery has started, and takes over.
  | canceled    // Its caller was canceled or ran out of time.

pub RecoveryError is Shown {
  fn text(self) -> Text {
    match self {
      :reset_failed => "the bus couldn't be reset"
      :superseded => "another recovery has started"
      :canceled => "the recovery was canceled"
    }
  }
}

// Why a recovery or a restore had to stop. A restore fails in no other way.
pub type Interruption =
  | superseded  // A recovery has started since, and takes over.
  | canceled    // Its caller was canceled or ran out of time.

pub Interruption is Shown {
  fn text(self) -> Text {
    match self {
      :superseded => "a recovery has taken over"
      :canceled => "its caller gave up"
    }
  }
}

pub table recovery_error(interruption: Interruption) -> RecoveryError {
  :superseded => :superseded
  :canceled   => :canceled
}
