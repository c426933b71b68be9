expect [-20, 9, -16, 7, -14].map(change => skill_for(change))
  == [:tens, :threes, :mixing, :hopping_back, :hopping_back]
