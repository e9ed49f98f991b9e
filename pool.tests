// For tree.tests, which can't see a pool's fields.
pub fn nodes_in_use<C: Owned>(pool: Pool<C>) -> Size { pool.nodes.size - pool.vacant.size }
