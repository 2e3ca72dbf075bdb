// A spec function's lists can have any size, but Stet's real ones have room for only this many
// items. So a spec that passes its list to ordinary code tests for this, and every real list
// passes.
pub const max_list_size = 1 << 48
