"""The exhibition in which the scripts try pictures. Six painters enter six paintings each."""
LAYOUT = {"walls": [{"id": id, "name": f"Wall {id}", "width": 900} for id in range(3)], "gap": 10}


def enter_36_paintings(secretary, painters):
    show_id = secretary.call("exhibitions/create", plan={"title": "Photos", "layout": LAYOUT, "entry_limit": 6})
    for number, painter in enumerate(painters * 6):
        painter.call("paintings/enter", exhibition_id=show_id, details={"title": f"No. {number}", "width": 60})
    return show_id


def entries(member, show_id):
    return member.call("exhibitions/one", id=show_id)["entries"]


def open_vote_with_old_photos(secretary, painters, photo):
    """Before there were thumbnails, a page sent each photo alone, as this does."""
    show_id = enter_36_paintings(secretary, painters)
    for painter in painters:
        for entry in entries(painter, show_id):
            if entry["is_mine"]:
                painter.set_photo(entry["id"], photo)
    secretary.call("voting/open", exhibition_id=show_id)
    return show_id


def close_vote(secretary, judges, show_id):
    ids = [it["id"] for it in entries(secretary, show_id)]
    for judge in judges:
        judge.call("voting/cast", exhibition_id=show_id, ranking=ids, seen_revision=0)
    secretary.call("closing/close", exhibition_id=show_id, seen_layout=LAYOUT)
