// The store's files hold something that this program didn't write.
pub data Damaged { problem: Text }
