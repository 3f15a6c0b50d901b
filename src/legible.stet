// Text that one person writes for others has to read as what it says.
