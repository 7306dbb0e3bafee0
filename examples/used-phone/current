accounts/ann