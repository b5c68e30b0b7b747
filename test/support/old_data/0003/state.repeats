X¸ØÄ$î%M°Î)¥Ë2Ûü˜¢§qšB¬b$S|ª£