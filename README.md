# X-ray map refinement

A TCP server that turns a coarse X-ray survey of a sample into finer scan rectangles, within the
remaining beam time and each spot's exposure limit.
