# Reads the pixels of a PNG, as Chromium writes them.
import struct
import zlib


# Undoes the filter on one row of a PNG. Both rows begin with a blank pixel of `step` bytes.
def unfilter(method, row, above, step):
    for start in range(step, len(row), 32):
        end = min(start + 32, len(row))
        # Most of a picture repeats the row above, which is far quicker to copy.
        is_like_above = row[start - step : start] == above[start - step : start]
        if method in (2, 4) and is_like_above and not any(row[start:end]):
            row[start:end] = above[start:end]
            continue

        for i in range(start, end):
            left, up, corner = row[i - step], above[i], above[i - step]
            if method < 4:
                guess = (0, left, up, (left + up) // 2)[method]
            else:
                guess = min(left, up, corner, key=lambda it: abs(left + up - corner - it))
            row[i] = (row[i] + guess) % 256
    return row


# Returns a function that gives the (red, green, blue) at an x and a y.
def read_pixels(path):
    with open(path, "rb") as file:
        png = file.read()
    width, _, depth, kind = struct.unpack_from(">IIBB", png, 16)
    step = {(8, 2): 3, (8, 6): 4}[depth, kind]

    packed, at = b"", 8
    while at < len(png):
        size, name = struct.unpack_from(">I4s", png, at)
        if name == b"IDAT":
            packed += png[at + 8 : at + 8 + size]
        at += size + 12

    stream, rows, above = zlib.decompress(packed), [], bytes((width + 1) * step)
    for at in range(1, len(stream), width * step + 1):
        row = bytearray(step) + stream[at : at + width * step]
        above = unfilter(stream[at - 1], row, above, step)
        rows.append(above[step:])
    return lambda x, y: tuple(rows[y][x * step : x * step + 3])
