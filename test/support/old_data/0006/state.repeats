Q¶keÚñŒQ»1@ÕÔ49ÿsh±þxžŽ¼Ì ò ¥›