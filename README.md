# Whistle Them Down the Hill

A terminal puzzle of timing a sheepdog's commands. So far it draws the hill.

    stet build && tmp/main
