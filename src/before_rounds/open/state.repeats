џёfБЯ&Y±ьэd‡Ы\…¬9|lїЬК“оw”аБ°