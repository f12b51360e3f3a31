Ï>á±ù½ù›8»×2‰È‚›–â\3¡û‹½òVj¢RaÒ