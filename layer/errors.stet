import ./headers { Address }

pub type Error =
  | blocks_too_small
  | not_formatted
  | incompatible(Size)  // The physical block whose header says so.
  | duplicate_volume(u16)
  | chip_too_small(Int)  // How many blocks it would need.
  | unknown_volume(u16)
  | no_such_block(u16, Int)
  | too_much_data(Size)  // How many bytes a block holds.
  | damaged(Address)
  | interrupted
  | out_of_good_blocks
  | update_already_open(u16)  // The volume that's being updated.
  | volume_being_updated(u16)
  | no_update
  | no_room_for_update
  | unsettled(Address)
  | not_taking_writes
  | cannot_erase(Size)  // A physical block.

// Whether the error stops a change partway, as a power cut does.
pub spec fn Error.is_interruption(self) -> Bool { self is :not_taking_writes | :cannot_erase(_) }

// Whether it means that the change wasn't made.
pub spec fn Error.is_refusal(self) -> Bool { not @is_interruption() }

pub Error is Shown {
  fn text(self) -> Text {
    match self {
      :blocks_too_small => "the chip's blocks have no room for data after their headers"
      :not_formatted => "the chip isn't formatted"
      :incompatible(block) => "physical block {block} was written for another version or geometry"
      :duplicate_volume(id) => "volume {id} is declared twice"
      :chip_too_small(needed) => "the volumes need a chip of {needed} blocks"
      :unknown_volume(id) => "volume {id} isn't one that the chip was attached with"
      :no_such_block(id, index) => "volume {id} has no block {index}"
      :too_much_data(capacity) => "a block holds at most {capacity} bytes"
      :damaged(address) => "block {address.index} of volume {address.volume} is damaged"
      :interrupted => "a change was interrupted, so the chip has to be attached again"
      :out_of_good_blocks => "too many of the chip's blocks have worn out"
      :update_already_open(id) => "an update of volume {id} is already open"
      :volume_being_updated(id) => "volume {id} can only be changed through its open update"
      :no_update => "no update is open"
      :no_room_for_update => "there's no spare block for the update to take"
      :unsettled(address) => {
        "block {address.index} of volume {address.volume} needs an ordinary attach after a cut"
      }
      :not_taking_writes => "the chip isn't taking writes"
      :cannot_erase(block) => "physical block {block} can be neither erased nor marked bad"
    }
  }
}
