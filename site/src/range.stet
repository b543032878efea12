// The whole numbers that she may give for a setting. Its type and its field both go by this.
pub data Range { least: Int, most: Int }
