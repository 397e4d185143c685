// What a validator exports: the published authorizations, each of which may expire.
import ./routes { Authorization, Block, HasBlock }

// One entry of an export. Without `expires`, it never does.
pub data Published { authorization: Authorization, expires: Moment? }

pub Published is HasBlock {
  fn indexed_block(self) -> Block { @authorization.block }
}

pub fn Published.is_live(self, now: Moment) -> Bool { @expires is not some(moment) or now < moment }
